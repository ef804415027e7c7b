import ./cloth

fn main() { Console.print(cloth.whole_bolt().size_text()) }
