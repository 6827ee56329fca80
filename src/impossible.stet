// Every caller has to prove that it never gets here.
pub fn impossible() -> never {
  proved require false

  panic("this is proved not to happen")
}
