1
a ferry left with 1 aboard
