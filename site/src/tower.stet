// Draws the floors, and the bridges between them.
import ./ascent { Section, Spot }
import ./bridge { Bridge }
import ./following
import ./labels { Role }
import ./layout
import ./names
import ./player
import ./studio

fn touch(spot: Spot) {
  studio.select_level(studio.sections[spot.section].level)
  player.touch(spot)
}

pub view Tower() {
  // In a narrower window, this would scroll away from the controls that are being used.
  task show_selected {
    restart on studio.selected_section

    if not following.is_on and Window.matches_media("(min-width: 72rem)") {
      Window.scroll_into_view("section-{studio.selected_section}")
    }
  }

  <ol class="tower" aria-label="The tower, from the ground up">
    for index, section in studio.sections key index {
      <li
        id="section-{index}"
        style.height="{layout.height(section)}rem"
        style.--hue={layout.hue(section.key)}
      >
        match section.part {
          :floor => <Storey index={index} section={section}/>
          :bridge(bridge) => <Span
            index={index}
            bridge={bridge}
            is_selected={section.level == studio.selected + 1}
          />
          :finale => <Roof index={index} section={section}/>
        }
      </li>
    }
  </ol>
}

view Storey(index: Size, section: Section) {
  <div class="storey">
    <div class="plaque">
      <strong>{names.key_name(section.key)}</strong>
      <small>
        {labels.floor_name(section.level)}
        if section.level > 0 { " · {names.signed(section.shift)}" }
      </small>
    </div>
    <Windows index={index} section={section}/>
  </div>
}

view Roof(index: Size, section: Section) {
  <div class="roof"><small>"Big finish"</small><Windows index={index} section={section}/></div>
}

view Windows(index: Size, section: Section) {
  <div class="windows" style.--columns={layout.beats_per_row(section)}>
    for place, held in section.stints key place {
      name = names.symbol(held.chord, section.key)
      spot = Spot { section: index, place }
      <button
        class="plain window"
        class.lit={player.spot == spot}
        on.click={touch(spot)}
        style.--beats={held.beats}
        style.--letters={name.char_count()}
      >
        <span class="name">{name}</span>
      </button>
    }
  </div>
}

// The role in the new key is above each chord, and the role in the old key is below it.
view Span(index: Size, bridge: Bridge, is_selected: Bool) {
  <div class="span" class.selected={is_selected}>
    <div class="legend">
      <span class="new">"in {names.short_key_name(bridge.to)}"</span>
      <span class="manner">
        {bridge.lift.style.label}
        match bridge.pivoting() {
          :at(_) => {}
          :unused => <strong class="mark unused">"Pivot not used"</strong>
          :impossible => <strong class="mark no-pivot">"No pivot"</strong>
        }
        if bridge.is_misfit() { <strong class="mark">"Doesn’t fit"</strong> }
      </span>
      <span class="old">"in {names.short_key_name(bridge.from)}"</span>
    </div>
    <div class="crates" class.stacked={layout.is_stacked(bridge)}>
      // A crate is keyed by its chord, so that a changed one is lowered into place afresh.
      for place, held in bridge.stints
          key "{place} {held.chord?.root else -1} {held.chord?.quality.name else ""}" {
        <Crate bridge={bridge} spot={Spot { section: index, place }}/>
      }
    </div>
  </div>
}

view Crate(bridge: Bridge, spot: Spot) {
  live label = labels.label(bridge, spot.place)

  <button
    class="plain crate"
    class.pivot={@label.purpose == :pivot}
    style.--beats={@label.beats}
    aria-label={labels.description(bridge, spot.place)}
    class.lit={player.spot == spot}
    on.click={touch(spot)}
  >
    if @label.roles is some(roles) { <Numeral class="new" role={roles.in_new_key}/> }
    <span class="load">
      <span class="name" style.--letters={@label.name.char_count()}>{@label.name}</span>
      <span class="purpose">{@label.purpose.name}</span>
    </span>
    if @label.roles is some(roles) { <Numeral class="old" role={roles.in_old_key}/> }
  </button>
}

view Numeral(role: Role, ...span) {
  <span
    class="numeral"
    class.outside={not role.belongs}
    style.--letters={role.written().char_count()}
    ...
  >
    {role.written()}
  </span>
}
