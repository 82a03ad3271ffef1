// The lemma that `standings` needs.
part of scoring

// The rows are worked out in the order of their entries, and the claims are about them once they're
// sorted.
proof fn holds_in_any_order(rows: [Standing], sorted: [Standing], scores: [Score], is_won: Bool) {
  require is_permutation(sorted, rows) and best_of(scores) returns _
  require is_ranked(rows, scores, is_won)

  claim is_ranked(sorted, scores, is_won)
  claim every row in sorted { row.rank != 1 or row.score.earned == best_of(scores) }
}

spec fn is_ranked(rows: [Standing], scores: [Score], is_won: Bool) -> Bool {
  best = best_of(scores)
  (rows.is_empty() or any row in rows { row.score.earned == best })
    and rows.count(row => row.score.earned == best) == scores.count(it => it.earned == best)
    and every row in rows {
      row.score.earned <= best
        and row.rank == 1 + rows.count(other => is_ahead(other, row))
        and row.outlook == outlook(row.score, row.rank, best, is_won)
    }
}
