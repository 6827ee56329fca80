// Every caller has to prove that it never gets here.
internal fn impossible() -> never {
  proved require false

  panic("this is proved not to happen")
}
