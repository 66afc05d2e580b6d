// Laws about several calls. This file is only here for its proofs, and users can't import it.
import ./search { Next, Search }

pub type Move = answer(Text) | skip(Text)

// Makes any moves at all, answering truthfully for the target.
pub fn play_truthfully(edit search: Search, target: Str, moves: [Move]) {
  proved require search.is_candidate(target)
  claim search.is_candidate(target)

  // No truthful answer is refused.
  claim if fails {
    any move in moves { not (old search).tree.positions.has(move.branch()) }
  }

  for move in moves {
    match move {
      :answer(branch) => search.answer(branch, search.tree.is_under(target, branch))
      :skip(branch) => search.skip(branch)
    }
  }
}

fn Move.branch(self) -> Str {
  match self {
    :answer(branch) | :skip(branch) => branch
  }
}

// Skips a question, and then makes any moves at all, truthful or not.
pub fn skip_then_play(edit search: Search, skipped: Str, moves: [(Move, Bool)]) -> Next {
  claim if succeeds and result is :ask(question) { question.branch != skipped }

  search.skip(skipped)
  for (move, is_under) in moves {
    match move {
      :answer(branch) => search.answer(branch, is_under) catch _ { continue }
      :skip(branch) => search.skip(branch) catch _ { continue }
    }
  }

  search.next()
}
