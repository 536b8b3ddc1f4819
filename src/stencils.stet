// The lexicon's phrases, laid out the same way for every key of a slot, so that 64 lanes can be
// filled with no branches. They're only used for bounds, so their order doesn't matter.
import ./byte_lanes { most_symbols }
import ./lexicon { Lexicon, Span, Spelling }
import ./wordings { Role }

// Each key has `stride` quads, after as many that are blank. Its longest phrase is in the first of
// `bundles`, its next longest in the second, and so on. If it has too few, its shortest is
// repeated.
pub data Stencil {
  choices: Span,
  bundles: List<Span>,
  stride: Size,
  quads: List<u32>,
  counts: List<u8>,  // How many phrases each key has.
}

// The count for a key that has a phrase too long for byte_lanes.stet.
pub const too_long: u8 = 255

pub type Stencils { stencils: List<Stencil>, by_role: List<Size> }

pub fn Stencils.of(lexicon: Lexicon) -> Stencils {
  var stencils = List<Stencil>()
  by_role: List<Size> = Role.all.map(role => {
    choices = lexicon.choices_by_role[Int(role)]
    if stencils.find_where(stencil => stencil.choices == choices) is some(at) { return at }
    stencils.push(Stencil.of(lexicon, choices))
    stencils.size - 1
  })

  Stencils { stencils, by_role }
}

pub fn Stencils.for_slot(self, role: Role) -> read Stencil { @stencils[@by_role[Int(role)]] }

fn Stencil.of(lexicon: Lexicon, choices: Span) -> Stencil {
  keys = lexicon.choices[choices.first..choices.end]
  var phrases = List<Spelling>(), widths = List<u32>()
  counts = keys.map(key => {
    if not sort_phrases(lexicon, key, edit phrases) { return too_long }
    for at, phrase in phrases {
      if at == widths.size { widths.push(0) }
      widths[at] = max(widths[at], quad_count(phrase))
    }

    u8(phrases.size)
  })

  // A repeated phrase has to fit every bundle after its own.
  for key in keys {
    if sort_phrases(lexicon, key, edit phrases) and phrases.last() is some(shortest) {
      for edit width in widths[phrases.size..] { width = max(width, quad_count(shortest)) }
    }
  }

  var stride: u32 = 0
  bundles = widths.map(width => {
    stride += width
    Span { first: stride - width, end: stride }
  })

  var quads = List.filled((keys.size + 1) * stride, lexicon.quads[0])
  for index, key in keys {
    if not sort_phrases(lexicon, key, edit phrases) or phrases.is_empty() { continue }
    for at, bundle in bundles {
      phrase = phrases[min(at, phrases.size - 1)]
      for quad in 0..quad_count(phrase) {
        quads[(index + 1) * stride + bundle.first + quad] = lexicon.quads[phrase.first_quad + quad]
      }
    }
  }

  Stencil { choices, bundles, stride, quads, counts }
}

fn quad_count(phrase: Spelling) -> u32 { phrase.size.ceil_div(4) }

// Sets `phrases` to a key's, from the longest down, and returns whether they fit the lanes.
fn sort_phrases(lexicon: Lexicon, key: Span, edit phrases: List<Spelling>) -> Bool {
  phrases.clear()
  phrases.extend(lexicon.phrases[key.first..key.end])
  phrases.sort_with((a, b) => a.size > b.size)
  (phrases.first()?.size else 0) <= most_symbols
}
