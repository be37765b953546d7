expect dots_along(25.4, 600) == 600
expect dots_along(0.000001, 1) == 1
