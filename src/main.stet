// A lovestruck parking meter that sings terza rima to your car.
import ./scheme

fn main() -> u8 {
  Console.print("This meter needs {scheme.notice} lines' notice to finish a song.")
  0
}
