fn main() { Console.print("Paper Ox in Drizzle") }
