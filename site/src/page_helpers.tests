// What the page tests share. These open the page, then use it, and then read it back.
import json
import test_tabs { BrowserTab, TabStorageArea, css, open_blank_tab, open_tab, wait }
import ./classroom { Child }
import ./helpers { a, b, c, class_of, d }
import ./history { History }
import ./names { Name }
import ./teeth { Tooth }

pub const storage_key = "whole-class-smiles"
pub const box = "These came out after my numbered teeth"

// Opens the page on a class that's already saved, in which every lost tooth is numbered.
pub fn open_class(lists: List<(Text, List<Tooth>)>) -> BrowserTab {
  tab = open_tab("/")
  store_smiles(tab, lists.map(list => list.0), lists.map(list => History(list.1)))
  tab
}

pub fn open_histories(histories: [History]) -> BrowserTab {
  tab = open_tab("/")
  store_class(tab, histories)
  tab
}

// Most tests start from this class of Ada, Bo and Cy, whose order is A, B, C.
pub const three = "ABC ABC BCA"

pub fn open_three() -> BrowserTab { open_histories(class_of(three)) }

pub fn open_three_twice() -> (BrowserTab, BrowserTab) { (open_three(), open_tab("/")) }

// Worked by hand: D beats both A and C by 3 to 1, and they tie, 2 to 2. The tie goes by reading
// order, so the order is D, A, C.
pub fn open_small_class() -> BrowserTab {
  open_class([("Eve", []), ("Ada", [d, c]), ("Bo", [d, c]), ("Cy", [d, a]), ("Di", [a, c])])
}

// Each of the three teeth beats the next by 2 to 1, and reading order puts A first.
pub fn open_circle_class() -> BrowserTab { open_histories(class_of("CDA DAC ACD")) }

// The page saved this class of ABC, ABC and BCA before it had mystery teeth.
pub fn open_earlier_save() -> BrowserTab {
  tab = open_tab("/")
  store_saved(tab, [
    saved_smile(3330359800, "Ada", "ABC"),
    saved_smile(2788639468, "Bo", "ABC"),
    saved_smile(4196761589, "Cy", "BCA"),
  ])

  tab.reload()
  tab
}

// Without `children`, nothing is saved, so the page opens on its invented class.
pub fn open_touch_screen(
  children: Str? = none,
  width: Int = 1280,
  height: Int = 800,
) -> BrowserTab {
  tab = open_blank_tab()
  tab.add_touch_screen()
  tab.resize(width, height)
  tab.visit("/")
  if children is some(class) { store_class(tab, class_of(class)) }
  tab
}

// The children are Ada, Bo, Cy and so on.
pub fn store_class(tab: BrowserTab, histories: [History]) {
  store_smiles(tab, ["Ada", "Bo", "Cy", "Di", "Eve", "Flo", "Gus"], histories)
}

fn store_smiles(tab: BrowserTab, names: [Text], histories: [History]) {
  children = List.filled_by(histories.size, at => {
    Child { id: u32(at), name: Name(names[at]), history: histories[at] }
  })

  store_saved(tab, children.map(child => json.encode(child)))
}

// Each smile is a piece of JSON. The first version of the page saved no version number.
pub fn store_saved(tab: BrowserTab, smiles: [Text], is_first_version: Bool = false) {
  version = if is_first_version { "" } else { `"stet_version":2,` }
  tab.store(:local, storage_key, "\{{version}\"class\":[{smiles.join(",")}]}")
}

// A smile as it was saved before mystery teeth, with teeth from A to C. It's spelled out by hand,
// so that it doesn't follow a change to the page's own format.
pub fn saved_smile(id: Int, name: Str, lost: Str) -> Text {
  spellings = [`"top_left_front"`, `"top_right_front"`, `"bottom_left_front"`]
  teeth = lost.bytes.map(letter => spellings[Int(letter - 'A')]).join(",")
  "\{\"id\":{id},\"name\":\{\"text\":\"{name}\"},\"history\":\{\"lost\":[{teeth}]}}"
}

pub fn fill_in(tab: BrowserTab, name: Str, lost: [Tooth]) {
  tab.click("Add my smile")
  tab.type("First name or nickname", name)
  for tooth in lost { tab.click(tooth.title()) }
}

pub fn add_child(tab: BrowserTab, name: Str, lost: [Tooth]) {
  fill_in(tab, name, lost)
  tab.click("Save smile")
}

pub fn make_mystery(tab: BrowserTab, tooth: Tooth) { tab.click("Not sure when: {tooth.label()}") }

pub fn toggle_tooth(tab: BrowserTab, name: Str, tooth: Tooth) {
  tab.click("{name}'s smile")
  tab.click(tooth.title())
  tab.click("Save smile")
}

pub fn rename(tab: BrowserTab, name: Str, new_name: Str) {
  tab.click("{name}'s smile")
  tab.type("First name or nickname", new_name)
  tab.click("Save smile")
}

pub fn remove_smile(tab: BrowserTab, name: Str) {
  tab.click("{name}'s smile")
  tab.click("Remove")
}

pub fn clear_class(tab: BrowserTab) {
  tab.click("Clear class")
  tab.click("Erase")
}

pub fn click_or_tap(tab: BrowserTab, target: Str, is_finger: Bool) {
  if is_finger { tab.tap(target) } else { tab.click(target) }
}

// Presses something in the form twice. The second press is on the same spot, whatever has moved
// there.
pub fn press_twice(tab: BrowserTab, target: Str, is_finger: Bool) {
  wait(1s)
  if not is_finger { return tab.double_click(target) }
  (spot, form) = (tab.bounding_box(target), tab.bounding_box(css(".editor")))
  for _ in 0..2 {
    tab.finger_down(
      css(".editor"),
      spot.x + spot.width / 2.0 - form.x,
      spot.y + spot.height / 2.0 - form.y,
    )
    tab.finger_up()
    wait(150ms)
  }
}

pub fn hold_key(tab: BrowserTab, target: Str, key: Str) {
  tab.focus(target)
  tab.key_down(key)
  wait(1s)
  tab.key_repeat(key)
  tab.key_up(key)
}

pub fn heading(tab: BrowserTab) -> Text { tab.texts(css(".caption h2")).join("") }

pub fn names_shown(tab: BrowserTab) -> List<Text> { tab.texts(css(".portrait .name")) }

pub fn names_after_reload(tab: BrowserTab) -> List<Text> {
  tab.reload()
  tab.click("Our class")
  names_shown(tab)
}

pub fn groups_shown(tab: BrowserTab) -> List<Text> {
  List.filled_by(tab.count(css(".group")), at => {
    tab.texts(css(".group:nth-child({at + 1}) :is(h3, .size, .name)")).join(" ")
  })
}

// The gaps in all of the small smiles together.
pub fn gap_count(tab: BrowserTab) -> Int {
  20 * names_shown(tab).size - tab.count(css(".portrait .crown"))
}

// What the form shows in the gaps of A to D, with "-" for a tooth that's in place.
pub fn marks_shown(tab: BrowserTab) -> Text {
  [a, b, c, d]
    .map(tooth => {
      tab.texts(css(".tooth[aria-label='{tooth.title()}'] .marker")).first() else "-"
    })
    .join("")
}

// Whether the form gives these words as its reason not to save or remove the smile.
pub fn form_says(tab: BrowserTab, words: Str) -> Bool { tab.has_text(css("#form-problem"), words) }

pub fn is_kept_anywhere(tab: BrowserTab, name: Str) -> Bool {
  [TabStorageArea.local, :session, :device, :tab, :unsent].any(area => {
    tab.stored_keys(area).any(key => (tab.stored(area, key) else "").contains(name))
  })
}
