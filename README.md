# climber

A Stet package that finds the number of workers that gives a pool the most throughput.
