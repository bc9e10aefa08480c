import system { FakeLog, FakeStdout }

test "the demo draws the menu with its pins" {
  var stdout = FakeStdout.new()
  code = with Console = edit stdout, Log = FakeLog.new() { main() }
  expect code == 0
  expect stdout.out.utf8_lossy() == """
    With up to 6 of 6 lines pinned, at offsets 2, 4, 6, 8 and 12:
    * MENU           |* MENU           |* MENU           |* MENU           |* MENU
    *  Soups         |*  Mains         |*  Mains         |*  Mains         |*  Puddings
       Mains         |*   Fish         |*   Fish         |*   Pies         |    fool
        Fish         |     hake        |    (with chips) |     game        |    tart
    *   (with chips) |*   (with chips) |    Pies         |     pork        |    trifle
    * Open till ten  |* Open till ten  |* Open till ten  |* Open till ten  |* Open till ten

    With up to 2 of 6 lines pinned, at offsets 2, 4, 6, 8 and 12:
    *  Soups         |*  Mains         |*  Mains         |* MENU           |* MENU
        miso         |    Fish         |*   Fish         |*  Mains         |*  Puddings
       Mains         |     cod         |     sole        |    Pies         |    fool
        Fish         |     hake        |    (with chips) |     game        |    tart
         cod         |     sole        |    Pies         |     pork        |    trifle
    *   (with chips) |*   (with chips) |     game        |   Puddings      |  Open till ten

    Jumping to the pork pie scrolls to offset 9:
    * MENU
    *  Mains
    *   Pies
         pork
       Puddings
        fool

    Folding the mains there scrolls to offset 3, so their header doesn't move:
    * MENU           |* MENU
    *  Mains         |   Mains
    *   Pies         |   Puddings
         pork        |    fool
       Puddings      |    tart
        fool         |* Open till ten

    """
}
