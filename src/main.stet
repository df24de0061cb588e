fn main() { Console.print("NOTICE TO ALL EPIPHYTES") }
