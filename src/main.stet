fn main() -> u8 {
  Console.print("Something with long ears and antlers is listening from the sagebrush.")
  0
}
