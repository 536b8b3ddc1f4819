// The lexicon's phrases, laid out the same way for every key of a slot, so that 64 lanes can be
// filled with no branches. They're only used for bounds, so their order doesn't matter.
import ./byte_lanes { most_symbols }
import ./lexicon { Lexicon, Span, Spelling }
import ./wordings { Role }

// Each key has `stride` quads, after as many that are blank. Its longest phrase is in the first of
// `bundles`, its next longest in the second, and so on.
pub data Stencil {
  choices: Span,
  bundles: List<Span>,
  stride: u32,
  quads: List<u32>,
  // False for a key that's left blank, as it has too long a phrase for the lanes.
  fits: List<Bool>,
}

pub type Stencils { stencils: List<Stencil>, by_role: List<Size> }

pub fn Stencils.of(lexicon: Lexicon) -> Stencils {
  var stencils = List<Stencil>()
  by_role: List<Size> = Role.all.map(role => {
    choices = lexicon.choices_by_role[Int(role)]
    if stencils.find_where(stencil => stencil.choices == choices) is some(at) { return at }
    stencils.push(Stencil.of(lexicon, choices))
    stencils.size - 1
  })

  // The relay only allows for names that are left blank.
  for role in Role.all[Int(Role.surname) + 1..] {
    if stencils[by_role[Int(role)]].fits.has(false) { panic("every date and age fits the lanes") }
  }

  Stencils { stencils, by_role }
}

pub fn Stencils.for_slot(self, role: Role) -> read Stencil { @stencils[@by_role[Int(role)]] }

fn Stencil.of(lexicon: Lexicon, choices: Span) -> Stencil {
  keys = lexicon.choices[choices.first..choices.end]
  var phrases = List<Spelling>(), widths = List<u32>()
  fits = keys.map(key => {
    if not sort_phrases(lexicon, key, edit phrases) { return false }
    for at, phrase in phrases {
      if at == widths.size { widths.push(0) }
      widths[at] = max(widths[at], quad_count(phrase))
    }

    true
  })

  var stride: u32 = 0
  bundles = widths.map(width => {
    stride += width
    Span { first: stride - width, end: stride }
  })

  var quads = List.filled((keys.size + 1) * stride, lexicon.quads[0])
  for index, key in keys {
    if not sort_phrases(lexicon, key, edit phrases) { continue }
    for at, phrase in phrases {
      first = (index + 1) * stride + bundles[at].first
      for quad in 0..quad_count(phrase) {
        quads[first + quad] = lexicon.quads[phrase.first_quad + quad]
      }
    }
  }

  Stencil { choices, bundles, stride, quads, fits }
}

fn quad_count(phrase: Spelling) -> u32 { phrase.size.ceil_div(4) }

// Sets `phrases` to a key's, from the longest down, and returns whether they fit the lanes.
fn sort_phrases(lexicon: Lexicon, key: Span, edit phrases: List<Spelling>) -> Bool {
  phrases.clear()
  phrases.extend(lexicon.phrases[key.first..key.end])
  phrases.sort_with((a, b) => a.size > b.size)
  (phrases.first()?.size else 0) <= most_symbols
}
