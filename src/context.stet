// The surroundings that a lesson's examples share, such as `tax(<here>)` or `with db.begin():`.
import ./compare { Edit }
import ./generalize
import ./stars
import ./syntax { Place, Token }
import ./template { Piece }

// A node around some place, with a marker for the child that leads there, and without the other
// statements in its blocks.
type Frame = List<Token>

// A longer frame is a table of data. It says little about one entry, and copying it for each would
// take quadratic time.
const max_frame_tokens = 2000

// Each of these templates fits one of the frames around every example.
pub data Context { frames: List<List<Piece>> }

pub fn shared_by(examples: [Edit]) -> Context {
  // What was itself edited isn't context, so it has to be there both before and after.
  surroundings =
    examples.flat_map(example => [frames_around(example.after), frames_around(example.before)])
  var frames = List<List<Piece>>()
  for frame in surroundings[0] {
    pieces = widened(frame, surroundings[1..]) else continue
    if surroundings.all(around => fits_any(pieces, around)) { frames.push_unique(pieces) }
  }

  Context { frames }
}

pub fn Context.surrounds(self, place: Place) -> Bool {
  around = frames_around(place)
  @frames.all(pieces => fits_any(pieces, around))
}

// Says whether the place only fits by counting a starred argument before it as one, as it would in
// `convert($1, <here>)`.
pub fn Context.miscounts(self, place: Place) -> Bool {
  @frames.any(pieces => {
    has_marker(pieces) and frames_around(place).all(frame => {
      template.fit(pieces, frame) is none
        or stars.tails(pieces, frame).any(tail => tail.has(marker()[0]))
    })
  })
}

// A template has no `<here>` if its examples are in different parts of it, such as two branches.
pub fn has_marker(pieces: [Piece]) -> Bool { pieces.has(:fixed(marker()[0])) }

fn marker() -> List<Token> { template.placeholder("<here>") }

fn fits_any(pieces: [Piece], frames: [Frame]) -> Bool {
  frames.any(frame => template.fit(pieces, frame) is not none)
}

// Generalizes a frame with the nearest one like it around each other example. Returns none if that
// leaves only a shape, such as `return <here>`, which examples often share by chance.
fn widened(first: Frame, others: [List<Frame>]) -> List<Piece>? {
  var chosen: List<[Token]> = [first], pieces = generalize.template_for([first])
  for around in others {
    if fits_any(pieces, around) { continue }

    nearest = try around.find_where(frame => {
      frame[0] == first[0] and template.is_telling(generalize.template_for(copy chosen + [frame]))
    })

    chosen.push(around[nearest])
    pieces = generalize.template_for(chosen)
  }

  if template.is_telling(pieces) { pieces } else { none }
}

// Returns the frames from the place outward, as far as the function or the class that it's in.
fn frames_around(place: Place) -> List<Frame> {
  var frames = List<Frame>(), hole = place, next = place.parent()
  while next is some(node) and syntax.defined_name(node.code()) is none {
    match node.role() {
      :block => hole = node.inside()
      :list => {}
      else => {
        if frame_of(node, hole) is some(frame) { frames.push(frame) }
        hole = node
      }
    }

    next = node.parent()
  }

  frames
}

fn frame_of(node: Place, hole: Place) -> Frame? {
  var frame = Frame(), at = node.start, is_marked = false
  while at < node.end {
    if frame.size > max_frame_tokens { return none }

    token = node.source.tokens[at]
    if at == hole.start and not is_marked {
      frame.append(marker())
      at = hole.end
      is_marked = true
    } else if token is :open(label) and label.role is :block and at + 1 != hole.start {
      frame.push(token)
      if at < hole.start { frame.append(template.placeholder("...")) }
      frame.push(:close)
      at = node.node_at(at).end
    } else {
      frame.push(token)
      at += 1
    }
  }

  frame
}
