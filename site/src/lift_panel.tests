import random
import test_tabs { BrowserTab, css, open_tab }
import ./helpers { chords, copied_address, drawn, keys, open_stored }
import ./key { Key, Mode }
import ./musician { Notes, notes_of, scale_of, share_a_chord }
import ./sketches { Rigging, two_storeys }

with test_tabs

test "the style and the beats change only the selected bridge" {
  tab = open_tab("/")
  expect tab.texts(css(".journey")) == ["C major → D major Up 2 semitones"]
  tab.click("Theatrical")
  expect chords(tab, 1) == "G B♭ C"
  tab.click("Rig the lift to G major")
  expect tab.texts(css(".journey")) == ["D major → G major Up 5 semitones"]
  expect tab.value("Beats") == "8"
  tab.click("Abrupt")
  tab.type("Beats", "6")
  expect (chords(tab, 1), chords(tab, 3)) == ("G B♭ C", "Em D7")
  expect tab.is_visible("Em, pivot, 5 beats: ii in D major, vi in G major")
}

test "another pivot can be picked" {
  tab = open_tab("/")
  expect tab.texts(css(".verdict button")) == ["G", "Em"]
  tab.click("Pivot on Em")
  expect drawn(tab, 1, ".pivot .name") == "Em"
  expect tab.is_visible("The pivot belongs to both keys. Em is iii in C major and ii in D major.")
}

test "the page says why no pivot exists, and offers none" {
  tab = open_tab("/")
  tab.type("To", "B major (−1)")
  expect keys(tab) == "C major, B major, G major, A♭ major" and tab.is_visible("Down 1 semitone")
  reason =
    "No pivot exists. C major and B major share only the notes E and B, and a chord needs three."
  expect tab.texts(css(".verdict")) == ["{reason} The crane links them with Em, which has both."]
  tab.click("Abrupt")
  expect tab.texts(css(".verdict")) == ["{reason} The crane stalls on G7, and then jumps."]
}

test "a suspended pivot and a repeated key are explained" {
  tab = open_tab("/")
  tab.type("To", "E major (+4)")
  expect tab.has_text(
    css(".verdict"),
    "a suspended one. Asus2 is VI sus2 in C major and IV sus2 in E major.",
  )
  tab.type("To", "C major (+12)")
  expect tab.is_visible("Both floors are in C major, so any of its chords is a pivot.")
}

test "a new floor is selected, and removing the selected one moves on" {
  tab = open_tab("/")
  tab.click("Stack B♭ major")
  expect tab.texts(css(".journey .new")) == ["B♭ major"]
  tab.click("Remove B♭ major")
  expect tab.texts(css(".journey .new")) == ["D major"]
  for name in ["D", "G", "A♭"] { tab.click("Remove {name} major") }
  expect tab.has_text(css(".rigging"), "It’s a bungalow so far.")
}

test "any lift offers only true pivots, or says that there's none" (home: Key, rigging: Rigging) {
  tab = two_storeys(home, rigging).open()
  (below, above) = (drawn(tab, 0, ".plaque strong"), drawn(tab, 2, ".plaque strong"))
  offered = tab.texts(css(".verdict button"))
  expect offered.all(name => notes_of(name).are_in(below) and notes_of(name).are_in(above))
  expect offered.is_empty() == not share_a_chord(below, above)
  expect tab.has_text(css(".verdict"), "No pivot exists.") == offered.is_empty()
  pressed = tab.texts(css(".verdict [aria-pressed=true]"))
  marked = tab.texts(css(".pivot .name"))
  expect tab.has_text(css(".verdict"), "Pivot not used")
    == (marked.is_empty() and not offered.is_empty())

  // The buttons go by the bridge with its pedal off.
  if rigging.has_pedal { tab.click("Pedal bass") }
  plain = tab.texts(css(".pivot .name"))
  if rigging.own_bridge(above) is none {
    expect pressed == plain
  } else {
    // A written pivot, such as G/B, may not be among those on offer.
    expect pressed == offered.filter(name => plain.any(other => notes_of(other) == notes_of(name)))
  }
}

test "a pick outlasts a removed floor, a new chorus, a key that lacks it, a reload and a link" {
  tab = open_tab("/")
  tab.click("Remove A♭ major")
  tab.click("Rig the lift to G major")
  tab.click("Smooth")
  tab.type("Beats", "4")
  tab.click("Pivot on G")
  tab.click("Remove D major")
  expect drawn(tab, 1, ".pivot .name") == "G"

  tab.type("Chorus chords", "D A Bm G")
  expect (keys(tab), drawn(tab, 1, ".pivot .name")) == ("D major, A major", "A")
  tab.type("To", "C major (+10)")
  expect drawn(tab, 1, ".pivot .name") == "Em"
  tab.reload()
  tab.type("To", "A major (+7)")
  expect drawn(tab, 1, ".pivot .name") == "A"

  friend = open_tab(copied_address(tab), browser: "friend")
  expect drawn(friend, 1, ".pivot .name") == "A"
}

// A role is a chord's notes, counted from the tonic of the key that the lift goes to.
fn role_of(chord: Str, key: Str) -> Notes { notes_of(chord).raised(-scale_of(key)[0]) }

test "a lift pivots on the picked role whenever that's on offer, and otherwise on the first" {
  set_time_limit(120s)
  var dice = random.new(each<u64>(1, 2, 3))
  tab = open_tab("/")
  var picked: Notes? = none
  for _ in 0..40 {
    move = dice.below(6)
    match move {
      0 => tab.type("It’s written in", key_name(Key {
        tonic: dice.below(12),
        mode: Mode.all[dice.below(2)],
      }))
      1 | 2 => {
        tab.click(css("#section-{1 + 2 * dice.below(2)} .crate:first-child"))
        tab.type("To", "{dice.below(18) - 5}")
      }
      3 => tab.reload()
      else => {}
    }

    // The second lift is the one that's watched, since both of its keys can change.
    tab.click(css("#section-3 .crate:first-child"))
    (above, offered) = (drawn(tab, 4, ".plaque strong"), tab.texts(css(".verdict button")))
    if move == 4 and not offered.is_empty() {
      name = offered[dice.below(offered.size)]
      tab.click("Pivot on {name}")
      picked = role_of(name, above)
    }

    expected = offered.first_where(name => role_of(name, above) == picked) else offered.first()
    expect tab.texts(css("#section-3 .pivot .name")).first() == expected
  }
}

fn stack_on_a_minor(key: Str) -> BrowserTab {
  tab = open_stored(`{"chorus": "Am F Dm E7"}`)
  tab.click("Stack {key}")
  tab
}

test "A minor pivots to B♭ minor on F, which is its major V" {
  tab = stack_on_a_minor("B♭ minor")
  expect (chords(tab, 1), drawn(tab, 1, ".pivot .name")) == ("F E♭m7 F7", "F")
  expect drawn(tab, 1, ".numeral.old") == "VI (♭v7) (VI7)"
  expect drawn(tab, 1, ".numeral.new") == "V iv7 V7"
  expect tab.is_visible("F, pivot, 2 beats: VI in A minor, V in B♭ minor")
  expect tab.is_visible("F7, dominant, 1 beat: VI7 from outside A minor, V7 in B♭ minor")
  tab.click("Abrupt")
  expect chords(tab, 1) == "F F7"
  expect tab.is_visible("F, pivot, 3 beats: VI in A minor, V in B♭ minor")

  tab.click("Undo")
  tab.click("Undo")
  expect tab.attribute("Stack B♭ minor", "aria-description") == "Has a pivot"
  expect tab.texts(css(".piano-key:not(.has-pivot)")) == ["E♭"]
}

test "minor keys a tritone apart have no pivot, even with their major Vs" {
  expect stack_on_a_minor("E♭ minor").texts(css(".verdict")) == [
    "No pivot exists. A minor and E♭ minor share only the notes F and B, and a chord needs three. "
      + "The crane links them with G7, which has both. Neither key’s major V belongs to the other.",
  ]
}

test "a major V is offered after the other triads, and before the suspended chords" {
  (key, offered) = each(
    ("C minor", "G Fsus2 Csus2 Csus4 Gsus4"),
    ("C♯ minor", "E Asus2 Esus4"),
    ("F minor", "C Fsus2 Csus4"),
    ("F♯ minor", "E Dsus2 Asus2 Asus4 Esus4"),
    ("G♯ minor", "E"),
    ("A minor", "F Dm C G Am Em E"),
    ("B minor", "G Em"),
    ("E♭ minor", ""),
  )
  tab = stack_on_a_minor(key)
  expect tab.texts(css(".verdict button")).join(" ") == offered
  expect tab.has_text(css(".verdict"), "No pivot exists.") == offered.is_empty()
}
