1 rectangle 1073741822 2147483645
2 circle 2147483647
