// The splicing block, where an offcut waits to be flipped, spliced in or thrown away.
import icons { Icon }
import ../drawing/blades { is_too_short }
import ../drawing/strokes { draw, tape_width }
import ../drawing/track { Point, Spot }
import ../state/engine
import ../state/splicing
import ./action_button { ActionButton }
import ./discarding { DiscardButton }
import ./marks { Marks }
import ./rider { seconds }

const mark_width = 5.0

live advice = if splicing.has_offcut {
  length = seconds(engine.seen.offcut_length)
  if engine.seen.is_flipped {
    "{length} of tape, flipped. Splice it in, and its echoes will come before their notes."
  } else {
    "{length} of tape, just as it was cut. Try flipping it."
  }
} else if splicing.can_cut {
  length = seconds(splicing.stretch.far - splicing.stretch.near)
  "Cut takes out the {length} between the blue blades."
} else if is_too_short(engine.seen.length) {
  "The loop is too short to cut. Flip in place still works, or start on fresh tape to cut again."
} else {
  "The loop can't spare that much. Move the blades closer, or start on fresh tape."
}

pub view SplicingBlock() {
  live is_empty = not splicing.has_offcut

  <section class="panel block" aria-label="Splicing block">
    <div class="buttons at-blades">
      <ActionButton does={:cut} class="primary cut" disabled={not splicing.can_cut}>
        <Icon name={icons.scissors}/>"Cut"
      </ActionButton>
      <ActionButton does={:flip_in_place} class="primary" disabled={splicing.has_offcut}>
        "Flip in place"
      </ActionButton>
    </div>
    <div class="groove" class.vacant={@is_empty}>
      if not @is_empty { <Offcut/> }
      <p role="status">{@advice}</p>
    </div>
    <div class="buttons">
      <ActionButton does={:flip} disabled={@is_empty} class.primary={not engine.seen.is_flipped}>
        <Icon name={icons.arrow_left_right}/>"Flip"
      </ActionButton>
      <ActionButton does={:splice_back} disabled={@is_empty} class.primary={engine.seen.is_flipped}>
        <Icon name={icons.bandage}/>"Splice back"
      </ActionButton>
      <DiscardButton disabled={@is_empty} on.press={splicing.throw_away()}>
        "Throw away"
      </DiscardButton>
      <ActionButton does={:splice_at_blade} disabled={@is_empty}>"Splice at blade"</ActionButton>
    </div>
  </section>
}

// It would play from left to right.
view Offcut() {
  live width = mark_width * F64(engine.seen.offcut.size)
  live drawing = draw(engine.seen.offcut, index => Spot {
    point: Point { x: mark_width * (F64(index) + 0.5), y: tape_width / 2.0 },
    turn: 0.0,
  })

  <svg
    id="offcut"
    key={engine.seen.is_flipped}
    viewBox="0 0 {@width} {tape_width}"
    role="img"
    aria-label="The offcut"
  >
    <rect width={@width} height={tape_width}/>
    <Marks drawing={@drawing}/>
  </svg>
}
