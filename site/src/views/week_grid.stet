// One server's week, to paint by dragging or with the keys.
import ../presses { Stroke }
import ../rules/calendar { weekday_text }
import ../rules/cluster { Server, Work }
import ../rules/week { Access, Block, Slot, Week, permits }

// `advised` is the slot of the hour that's most worth asking for, if it's on this server.
pub view WeekGrid(server: Server, patch: Work, brush: Access, advised: Int?, on.paint: Block) {
  var selection = Block { anchor: 0, corner: 0 }
  var stroke: Stroke? = none
  var hovered: Slot? = none
  var is_using_keys = false

  live is_dragging = @stroke is not none

  // A stroke only shows here until it's let go, so that there's nothing to take back if it's
  // canceled.
  live week = if @is_dragging { with_block(server.week, @selection, brush) } else { server.week }

  live is_selecting = @is_dragging or @is_using_keys

  fn begin(pointer: PointerEvent) {
    if pointer.button != 0 or @is_dragging { return }
    begun = presses.begin_stroke(pointer) else return
    slot = slot_under(pointer)
    (@selection, @stroke, @is_using_keys) = (Block { anchor: slot, corner: slot }, begun, false)
  }

  fn follow(pointer: PointerEvent) {
    @hovered = slot_under(pointer)
    if @stroke?.pointer_id == pointer.id { @selection.corner = slot_under(pointer) }
  }

  fn finish(pointer: PointerEvent) {
    ended = @stroke else return
    if ended.pointer_id != pointer.id { return }
    @stroke = none
    spans_hours = @selection.anchor != @selection.corner
    if presses.is_stroke_meant(ended, pointer, spans_hours) { on.paint(@selection) }
  }

  fn press(key: KeyEvent) {
    if key.key == "Escape" { @stroke = none }
    if key.ctrl or key.meta or key.alt or @is_dragging { return }
    if key.key == " " or key.key == "Enter" {
      // The first press only shows where the cursor is.
      if @is_using_keys { on.paint(@selection) }
    } else {
      corner = moved(@selection.corner, key.key) else return
      @selection = Block { anchor: if key.shift { @selection.anchor } else { corner }, corner }
    }

    @is_using_keys = true
    key.prevent_default()
  }

  <div class="week">
    <div class="hours" aria-hidden="true">
      for hour in 0..24 by 3 { <span>{hour.zero_pad(2)}</span> }
    </div>
    <div class="days" aria-hidden="true">
      for day in 0..7 { <span>{weekday_text(day * 24)}</span> }
    </div>
    <div
      class="cells"
      role="grid"
      tabindex="0"
      aria-label="Week of {server.name}"
      aria-multiselectable="true"
      aria-activedescendant="hour-{server.id}-{@selection.corner}"
      on.pointerdown={begin(event)}
      on.mousedown={if edit @stroke is some(stroke) { stroke.count_clicks(event) }}
      on.pointermove={follow(event)}
      on.pointerup={finish(event)}
      on.pointercancel={@stroke = none}
      on.pointerleave={@hovered = none}
      on.keydown={press(event)}
      on.keyup.tab={@is_using_keys = true}
      on.blur={@is_using_keys = false}
    >
      for day in 0..7 {
        <div role="row">
          for slot in day * 24..day * 24 + 24 {
            <div
              id="hour-{server.id}-{slot}"
              role="gridcell"
              class="swatch {@week.at(slot).name}"
              class.too-short={is_too_short(@week, slot, patch)}
              class.advised={advised == slot}
              aria-label={hour_label(@week, Slot(slot), patch)}
              aria-selected={@is_selecting and @selection.has(slot)}
            ></div>
          }
        </div>
      }
    </div>
    <p class="caption">
      if @is_selecting {
        "{@selection.label()} → {brush.label}"
      } else if @hovered is some(slot) {
        {hour_label(@week, slot, patch)}
      } else {
        {summary(@week)}
      }
    </p>
  </div>
}

fn with_block(take week: Week, block: Block, brush: Access) -> Week {
  week.paint(block, brush)
  week
}

// A drag that leaves the grid stops at its edge.
fn slot_under(pointer: PointerEvent) -> Slot {
  day = (pointer.y * 7.0 / pointer.height).floor().to_int_clamped(0, 6)
  Slot(day * 24 + (pointer.x * 24.0 / pointer.width).floor().to_int_clamped(0, 23))
}

fn moved(slot: Slot, key: Str) -> Slot? {
  (day, hour) = (slot / 24, slot % 24)
  match key {
    "ArrowUp" => Slot(max(day - 1, 0) * 24 + hour)
    "ArrowDown" => Slot(min(day + 1, 6) * 24 + hour)
    "ArrowLeft" => Slot(day * 24 + max(hour - 1, 0))
    "ArrowRight" => Slot(day * 24 + min(hour + 1, 23))
    "Home" => Slot(day * 24)
    "End" => Slot(day * 24 + 23)
    else => none
  }
}

fn is_too_short(week: Week, slot: Int, patch: Work) -> Bool {
  permits(week.at(slot), patch.impact)
    and not week.has_room_around(slot, patch.length(), patch.impact)
}

fn hour_label(week: Week, slot: Slot, patch: Work) -> Text {
  note = if is_too_short(week, slot, patch) { ", too short for the patch" } else { "" }
  "{Block { anchor: slot, corner: slot }.label()}: {week.at(slot).label}{note}"
}

fn summary(week: Week) -> Text {
  longest = week.longest_window(:downtime) else return "Free all week"
  free = week.hours.count(access => access == :free)
  reduced = week.hours.count(access => access == :reduced)
  "{free} h free, {longest} h at a stretch · {reduced} h reduced"
}
