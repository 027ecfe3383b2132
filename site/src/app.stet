// The page: a banknote on a desk.
import browser
import uploads { DropZone }
import ./bench
import ./burin
import ./controls { Controls }
import ./design
import ./engraver
import ./plate
import ./seeds
import ./world

// Whatever the page does, only burins cut the print, and only `start_line` sets them out. It alone
// picks a seed. The others are only cleared by a wipe, or by a tap, which puts them back, and only
// weeded to suit the ration, or moved out to the rim when the border goes. Only an opened file
// brings back cuts and burins of its own.
claim never uses plate.Plate.recut except [engraver.Engraver.resuming]
claim never uses engraver.Engraver.resuming except [world.World.open]

claim never uses plate.Plate.carve except [
  burin.Burin.make,
  plate.Plate.recut,
  plate.Plate.rule_border,
]

claim never uses burin.setting_out except [engraver.Engraver.start_line, burin.has_room_at]
claim never uses burin.going_on_from except [engraver.Engraver.resuming]
claim never uses seeds.Seedbed.take_neediest except [engraver.Engraver.start_line]
claim never uses seeds.Seedbed.clear except [engraver.Engraver.wipe, engraver.Engraver.begin_at]
claim never uses seeds.Seedbed.resow except [engraver.Engraver.lift_border]
claim never uses seeds.Seedbed.weed except [engraver.Engraver.follow_ration]

// The border is the one line that needs no burin or seed, and only its switch rules or lifts it.
claim never uses plate.Plate.rule_border except [world.World.set]
claim never uses plate.Plate.lift_border except [world.World.set]

// Brushes only work the clay by `World.dab`, which sees that Undo has a step.
claim never uses design.Design.rework except [world.World.dab]

view Page() {
  <DropZone class="dark" on.files={bench.open(value)}>
    <main>
      <div class="desk"><Note/></div>
      if bench.is_file_refused {
        <p class="hint refusal" role="alert">"That isn't a print that was saved here."</p>
      } else {
        <p class="hint">{controls.settings.tool.hint}</p>
      }
      <Controls/>
    </main>
  </DropZone>
}

view Note() {
  <div class="note">
    <canvas
      role="img"
      aria-label="A banknote, on which engraved lines grow across a clay relief"
      on.mount={bench.attach_canvas(element)}
      on.pointerdown={bench.pointer_down(event)}
      on.pointermove={bench.pointer_move(event)}
      on.pointerup={bench.pointer_up(event)}
      on.pointercancel={bench.pointer_up(event)}
      on.pointerleave={bench.pointer_leave(event)}
    ></canvas>
    <Lettering/>
    if bench.has_gpu == false {
      <p class="alert" role="alert">"This page needs a browser that has WebGPU."</p>
    }
  </div>
}

// The lamp is drawn on the canvas below, and shows through a hole that style.css makes in this.
view Lettering() {
  <div
    class="lettering"
    style.--lamp-x="{bench.latest.lamp.x}"
    style.--lamp-y="{bench.latest.lamp.y}"
  >
    <h1><small>"The "</small>"Engraver’s "<span>"Lines"</span></h1>
    <p class="promise">"Promises to pay the bearer in light and shade"</p>
    <p class="serial">"Line № {bench.latest.lines_started.zero_pad(5)}"</p>
    <p class="stage" role="status">{bench.latest.stage.text}</p>
    <p class="ledger">
      <span><b>"{bench.latest.percent_in_pot}%"</b>" in the pot"</span>
      <span><b>"{bench.latest.percent_on_plate}%"</b>" on the plate"</span>
    </p>
  </div>
}
