// The scene at the caret, drawn as a thread that passes from one speaker to the next.
import icons { Icon }
import ../desk
import ../focus
import ../notes/thread { Bead, Lane, Stay, Thread }
import ./signs { tint_of }

const lane_pixels = 20
const band_pixels = 16
const least_bead_pixels = 16
const longest_tip = 80

pub view ThreadStrip(scene: Int) {
  live drawn = thread.thread_of(scene, desk.notes, desk.cast)
  live scene_count = desk.reading.scene_count()

  task keep_bead_in_view {
    restart on focus.number

    if focus.number is some(number) { Window.scroll_into_view("bead-{number}") }
  }

  <section class="strip" aria-label="The thread of this scene">
    <header>
      <h2>"Scene {scene + 1} of {@scene_count}"</h2>
      <button
        class="ghost icon small"
        aria-label="Previous scene"
        disabled={scene == 0}
        on.click={focus.show_scene(scene - 1)}
      >
        <Icon name={icons.chevron_left}/>
      </button>
      <button
        class="ghost icon small"
        aria-label="Next scene"
        disabled={scene + 1 == @scene_count}
        on.click={focus.show_scene(scene + 1)}
      >
        <Icon name={icons.chevron_right}/>
      </button>
    </header>
    <div class="chart">
      <ul class="lanes">
        for index, lane in @drawn.lanes key index {
          <li class="tint-{tint_of(lane.character)}" style.line-height="{lane_pixels}px">
            {lane.name}
          </li>
        }
      </ul>
      <Drawing drawn={@drawn}/>
    </div>
  </section>
}

view Drawing(drawn: Thread) {
  count = drawn.beads.size

  <svg
    role="img"
    aria-label="Who a reader hears, and who’s there, line by line"
    height={drawn.lanes.size * lane_pixels}
    style.min-width="{count * least_bead_pixels}px"
  >
    for index, lane in drawn.lanes key index {
      <line class="lane" x1="0" x2="100%" y1={down(index)} y2={down(index)}/>
      for stay in lane.stays key stay.start {
        <Band stay={stay} lane={lane} y={down(index)} count={count}/>
      }
    }
    for at in 1..count {
      (from, to) = (drawn.beads[at - 1], drawn.beads[at])
      <line
        class="stitch"
        class.frayed={to.standing.is_trouble}
        x1="{across(at - 1, count)}%"
        y1={down(from.lane)}
        x2="{across(at, count)}%"
        y2={down(to.lane)}
      />
    }
    for at, bead in drawn.beads {
      <Knot bead={bead} x={across(at, count)} tint={tint_of(drawn.lanes[bead.lane].character)}/>
    }
  </svg>
}

view Band(stay: Stay, lane: Lane, y: Int, count: Int) {
  <rect
    class="stay tint-{tint_of(lane.character)} is-{stay.footing.name}"
    x="{F64(stay.start) * 100.0 / F64(count)}%"
    y={y - band_pixels / 2}
    width="{F64(stay.end - stay.start) * 100.0 / F64(count)}%"
    height={band_pixels}
    rx="4"
    data-tip={match stay.footing {
      :marked => "{lane.name} is there, by your mark"
      :read => "{lane.name} is there"
      :in_doubt => "{lane.name} may have left"
    }}
  />
}

// A bead is only a shortcut for the pointer. The keyboard reaches each line with the caret.
view Knot(bead: Bead, x: F64, tint: Text) {
  if bead.meant_lane is some(lane) { <circle class="meant" cx="{x}%" cy={down(lane)} r="5"/> }
  <circle
    id="bead-{bead.number}"
    role="presentation"
    class="bead tint-{tint} is-{bead.standing.name}"
    class.current={focus.number == bead.number}
    cx="{x}%"
    cy={down(bead.lane)}
    r="5.5"
    data-tip={
      if bead.words.char_count() > longest_tip {
        "{bead.words.first_chars(longest_tip)}…"
      } else {
        bead.words
      }
    }
    on.click={focus.show_line(bead.number)}
  />
}

fn across(at: Int, count: Int) -> F64 { (F64(at) + 0.5) * 100.0 / F64(count) }
fn down(lane: Int) -> Int { lane * lane_pixels + lane_pixels / 2 }
