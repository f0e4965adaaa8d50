
1781495036 10872 19 2 5208
