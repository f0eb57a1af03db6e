// The example in README.md, step by step. Change the two together.
import test_tabs { open_tab }
import server/scenarios { becomes_true, checkpoint }
import ./helpers { mailed_code, pick, sign_in_by_form }
import ./main { play }

test "README.md's example goes from no data to the printer's sheet" with scenarios, test_tabs {
  play(() => {
    organizer = open_tab("/")
    sign_in_by_form(organizer, "admin", "a-password")

    organizer.click("Setup")
    organizer.click("Add a team")
    organizer.type("Team name", "Tigers")
    organizer.click("Save")
    organizer.click("Add a style")
    organizer.type("Style name", "Sando")
    organizer.type("Price in pesos", "450")
    organizer.click("Save")

    ana = open_tab("/", browser: "private window")
    ana.click("Create an account")
    ana.type("Email", "ana@example.com")
    ana.type("Name", "Ana")
    ana.type("Password", "another-long-password")
    since = checkpoint()
    ana.click("Join")
    ana.type("Code", mailed_code("ana", since))
    ana.click("Join")

    ana.click("Order your jersey")
    ana.click("Tigers")
    ana.click("M")
    ana.type("Name on the back", "Ana")
    pick(ana, [7, 8, 9])
    ana.click("Place order")
    expect ana.is_visible("Number 7, for now")

    organizer.click("Players")
    organizer.click("Add players")
    organizer.type("Full name", "Jun")
    organizer.type("Last season's number", "7")
    organizer.click("Add")
    organizer.click("Done")

    organizer.click("Jun")
    organizer.click("Order for Jun")
    organizer.click("Tigers")
    organizer.click("L")
    organizer.type("Name on the back", "Jun")
    pick(organizer, [7, 10, 11])
    organizer.click("Place order")
    expect organizer.is_visible("Number 7, for now")
    expect becomes_true(15s, () => ana.is_visible("Number 8, for now"))

    organizer.click("Printing")
    organizer.click("Send to print")
    organizer.click("Send")
    organizer.click("Copy as a message")
    expect organizer.copied() == """
      Batch 1: 2 jerseys

      Tigers (Royal blue with gold trim)
      #7 JUN / L / Sando
      #8 ANA / M / Sando
      Sando (sleeveless, plain): 1 × M, 1 × L

      """
  })
}
