import test_tabs { css, open_blank_tab, open_tab, wait }
import ./helpers { open_motel, start_game, tubes }

with test_tabs

test "a reload brings back the name, and the message or the picked word" {
  tab = open_motel("Bates Motel")
  tab.type("Your own message", "bat")
  tab.reload()
  expect tab.value("Motel name") == "Bates Motel" and tab.value("Your own message") == "bat"
  expect tubes(tab, ".needed") == "bat" and tab.is_enabled("Light the spark")

  tab.type("Motel name", "Golden Horse Motel")
  wait(1s)
  tab.click("gnome")
  tab.reload()
  wait(1s)
  expect tab.texts(css(".word[aria-pressed=true]")) == ["gnome"]
  expect tab.value("Your own message") == "" and tubes(tab, ".needed") == "gnome"
}

test "a reload ends a run, and keeps another motel that was tried" {
  tab = start_game("Mam", "a")
  tab.reload()
  expect tab.count(css("#spark")) == 0 and tab.value("Your own message") == "a"
  tab.click("Try another motel")
  tab.reload()
  expect tab.value("Motel name") == "Golden Horse Motel" and tab.value("Your own message") == ""
}

test "what comes back is judged as if it was just typed" {
  set_time_limit(120s)
  (name, message) = each(("", ""), ("Plant!", "tap"), ("Łódź", "ó?"), ("x".repeat(25), "x"))
  tab = open_motel(name)
  tab.type("Your own message", message)
  as_typed = tab.screen()
  tab.reload()
  wait(1s)
  expect tab.screen() == as_typed
  expect tab.value("Motel name") == name and tab.value("Your own message") == message
}

test "a remembered word that isn't in the name isn't offered" {
  tab = open_motel("Golden Horse Motel")
  tab.click("gnome")
  tab.type("Motel name", "Motel")
  tab.reload()
  expect tab.is_disabled("Light the spark")
  wait(1s)
  expect tab.texts(css(".word")) == ["mote"] and tubes(tab, ".needed") == "mote"
}

test "two tabs keep their own menus, and the last to change is remembered whole" {
  first = open_motel("Plant")
  second = open_tab("/")
  second.type("Motel name", "Motel")
  second.type("Your own message", "me")
  expect first.value("Motel name") == "Plant" and first.value("Your own message") == ""
  first.click("ant")
  second.reload()
  wait(1s)
  expect second.value("Motel name") == "Plant" and tubes(second, ".needed") == "ant"
}

test "a damaged menu starts afresh" {
  set_time_limit(120s)
  fresh = open_tab("/", browser: "new")
  tab = open_tab("/")
  tab.store(:local, "menu", each(`{"name":"Ba`, `{"name":"Bates"}`, "[1]"))
  tab.reload()
  wait(1s)
  expect tab.screen() == fresh.screen() and tab.value("Motel name") == "Golden Horse Motel"
}

test "a browser that stores nothing still has a menu, and isn't nagged" {
  usual = open_tab("/", browser: "usual")
  tab = open_blank_tab()
  tab.set_storage_full(true)
  tab.visit("/")
  for either in [tab, usual] { either.type("Motel name", "Plant") }
  wait(1s)
  expect tab.screen() == usual.screen()
  tab.reload()
  expect tab.value("Motel name") == "Golden Horse Motel"
}
