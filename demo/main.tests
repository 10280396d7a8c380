import system { FakeLog, FakeStdout }

test "the demo prints what was worked out by hand" {
  var stdout = FakeStdout.new()
  code = with Console = edit stdout, Log = FakeLog.new() { main() }
  expect code == 0
  expect stdout.out.utf8_lossy() == """
    Nire etxea: Ane 96 of 100, Jon 74 of 100
    Herrian: Ane 97 of 100, Jon 100 of 100
    Mendira: Ane 85 of 120, Jon 115 of 120
    Itsasoa: Ane 90 of 200, Jon 126 of 200
    Balea: Ane 0 of 100, Jon 0 of 100

    For Ane: Nire etxea, Herrian
    For Jon: Mendira, Herrian
    For both: Herrian

    Ane wants to read Itsasoa.
    1. Nire etxea: knows 96 of 100, learns nothing
    2. Herrian: knows 97 of 100, learns mendi
    3. Mendira: knows 115 of 120, learns itsaso
    4. Itsasoa: knows 196 of 200, learns nothing

    Ane wants to read Balea.
    Reading only gets to 60 of 100. Missing: balea, ontzi, olatu
    It's enough to teach: balea, ontzi

    For both, with up to two words on a sheet:
    Herrian: 97 of 100
    Mendira: 115 of 120 (glossary: mendi)
    Nire etxea: 96 of 100 (glossary: handi)
    Itsasoa: 196 of 200 (glossary: itsaso, mendi)

    Ane wants to read Balea.
    1. Mendira: knows 85 of 120 (glossary: mendi), learns itsaso, mendi
    2. Balea: knows 60 of 100 (glossary: balea, ontzi), learns balea, ontzi

    """
}
