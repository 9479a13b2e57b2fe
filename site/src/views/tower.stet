// A tower, which is drawn from the side so that it can be seen to come down.
import ../rules/plan { tower_radius }
import ../rules/vector { Vector }
import ./shapes

data Block { at: Vector, length: F64, degrees: F64, story: Int }

// Each of the three stories is two posts and a beam.
const blocks: List<Block> = List.filled_by(9, i => {
  story = i / 3
  (ground, half_span) = (34.0 - 42.0 * F64(story), 25.0 - 6.0 * F64(story))
  if i % 3 == 2 {
    Block { at: Vector { y: ground - 36.0 }, length: 2.0 * half_span + 22.0, degrees: 0.0, story }
  } else {
    at = Vector { x: F64(i % 3 * 2 - 1) * half_span, y: ground - 15.0 }
    Block { at, length: 30.0, degrees: 90.0, story }
  }
})

// `collapse` goes from 0 for a tower that's standing to 1 for a heap, so it can be scrubbed.
pub view Tower(collapse: F64) {
  <circle class="mat" r={tower_radius}/>
  if 0.0 < collapse < 1.0 {
    <circle class="shock" r={tower_radius + 130.0 * collapse} opacity={1.0 - collapse}/>
  }
  if collapse == 0.0 {
    <path class="pennant" d="M0 -92V-126L28 -116L0 -106"/>
  }
  for i, block in blocks key i {
    <rect
      class="block story-{block.story}"
      x={-block.length / 2.0}
      y="-6"
      width={block.length}
      height="12"
      rx="2"
      transform={tumbled(block, i, collapse)}
    />
  }
}

// What a tower throws up when all of them fall together.
pub view Confetti(collapse: F64) {
  live reach = 1.0 - (1.0 - collapse).powi(3)

  <g class="confetti">
    for i in 0..36 {
      angle = 2.4 * F64(i)
      at = Vector { x: angle.cos(), y: angle.sin() } * (@reach * (80.0 + 4.0 * F64(i)))
      <rect
        class="tone-{i % 8}"
        width="15"
        height="8"
        transform="{shapes.translate(at)} rotate({F64(i * 47) + 200.0 * collapse})"
      />
    }
  </g>
}

// Each block is thrown in an arc to a place of its own, and the higher ones go further.
fn tumbled(block: Block, index: Int, collapse: F64) -> Text {
  angle = 2.4 * F64(index)
  landing = Vector { x: angle.cos() * 1.3, y: angle.sin() * 0.7 } * (24.0 + 5.0 * F64(index))
  hop = Vector { y: -130.0 * collapse * (1.0 - collapse) }
  spin = collapse * (70.0 + 37.0 * F64(index))
  "{shapes.translate(block.at.toward(landing, collapse) + hop)} rotate({block.degrees + spin})"
}
