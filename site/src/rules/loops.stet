// Finds whether links make a loop in which an odd number of them are marked as odd.
import ./cutters { Cut }

// A part of a cut's outline that's all inside the face.
pub data Stretch { cut: Cut, number: Int }
pub data Link { from: Stretch, to: Stretch, is_odd: Bool }

// Each link in turn is pulled tight, so that its two ends become one. A loop ends as a single link.
pub fn has_odd_loop(take links: List<Link>) -> Bool {
  claim result == not can_split(old links)

  while links.pop() is some(link) {
    invariant can_split(links) == can_split(old links)

    proof pulling_keeps_splits(links, link)
    if link.from != link.to {
      links = links.map(other => other.after_pulling(link))
    } else if link.is_odd {
      return true
    }
  }

  proof splits(Split { left: [] }, links)
  false
}

fn Link.after_pulling(self, pulled: Link) -> Link {
  (moves_from, moves_to) = (@from == pulled.from, @to == pulled.from)
  Link {
    from: if moves_from { pulled.to } else { @from },
    to: if moves_to { pulled.to } else { @to },
    is_odd: @is_odd != (pulled.is_odd and moves_from != moves_to),
  }
}

// The rest of this file is the proof.

spec data Split { left: List<Stretch> }

// There's no odd loop just if the stretches split into two sides, with just the odd links between.
pub spec fn can_split(links: [Link]) -> Bool {
  any split: Split { fits(split, links) }
}

spec fn fits(split: Split, links: [Link]) -> Bool {
  every link in links {
    link.is_odd == (split.left.has(link.from) != split.left.has(link.to))
  }
}

proof fn splits(split: Split, links: [Link]) {
  claim if fits(split, links) { can_split(links) }
}

proof fn pulling_keeps_splits(links: [Link], pulled: Link) {
  claim can_split(links + [pulled])
    == if pulled.from == pulled.to {
      not pulled.is_odd and can_split(links)
    } else {
      can_split(links.map(link => link.after_pulling(pulled)))
    }

  tight = links.map(link => link.after_pulling(pulled))

  // The end that was pulled in goes back on whichever side its link asks for.
  prove every split: Split {
    if pulled.from != pulled.to and fits(split, tight) { can_split(links + [pulled]) }
  } by {
    others = split.left.filter(stretch => stretch != pulled.from)
    is_left = split.left.has(pulled.to) != pulled.is_odd
    splits(Split { left: if is_left { others + [pulled.from] } else { others } }, links + [pulled])
  }
}

pub proof fn more_links_keep_loops(links: [Link], more: [Link]) {
  require every link in links { more.has(link) }
  claim if can_split(more) { can_split(links) }
}
