expect end_of(100ms, 7) == 100_007
expect end_of(0s, 7) == 7 and end_of(-1h, 7) == 7
expect end_of(forever, 7) == end_of_time and end_of(forever * 2, 7) == end_of_time
