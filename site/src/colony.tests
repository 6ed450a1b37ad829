import ./reunion { describe }
import ./solver

// The solver is proved to give the fewest lessons, so this leaves no run of lessons untried.
test "no pair can be matched in fewer lessons than its par" {
  set_time_limit(120s)
  pair = reunions[each(0..reunions.size)].pair
  expect solver.shortest(pair.opening, pair.par(), Int.max_value())?.size == pair.par()
}

test "every shore has five pairs, and within a shore the par never falls" {
  expect reunions.size == size
  for shore in Shore.all {
    pars = reunions.filter(it => it.shore == shore).map(it => it.pair.par())
    expect pars.size == 5 and pars == pars.sorted()
  }
}

test "after the first pair, it's never enough to drop everything" {
  for reunion in reunions[1..] {
    drops = Gesture.all.filter(it => not it.is_call).map(it => drop(it))
    expect not reunion.pair.opening.after_all(drops).is_matched()
  }
}

// Players' results are saved under these numbers, so a new pair goes at the end, and none changes.
const published = """
  1. Kai & Nalu on Midway, par 1: bow sway clack clack moo sway flap moo / bow clack sway clack moo flap moo
  2. Lani & Koa on Midway, par 2: bow clack bow sway moo / moo clack moo sway bow
  3. Makani & Hoku on Midway, par 3: moo whinny clack moo sway bow / bow clack moo sway moo whinny
  4. Pua & Keoni on Midway, par 3: clack moo sway bow sway clack / moo whinny bow whinny
  5. Moana & Ikaika on Midway, par 4: bow clack sway bow clack moo / whinny clack sway bow clack sway
  6. Luz & Mateo on Española, par 4: flap whistle clack bow moo whistle whinny / moo whistle whinny whistle clack bow flap
  7. Sol & Inés on Española, par 4: bow sway flap sway moo sway bow / flap sway whistle sway moo sway flap
  8. Brisa & Nico on Española, par 5: sway clack moo clack sway / bow whinny clack bow clack bow whinny
  9. Alba & Tomás on Española, par 5: clack flap sway clack flap whinny / bow moo flap sway clack flap bow
  10. Marina & Paz on Española, par 5: whinny sway clack whistle clack sway / flap sway clack whistle clack moo flap
  11. Aroha & Tama on Taiaroa Head, par 5: sway flap clack whinny clack sway flap / flap clack whinny clack whistle moo whistle
  12. Marama & Manu on Taiaroa Head, par 6: whistle moo bow sway flap sway bow / flap whistle whinny sway flap sway whistle whinny
  13. Kiri & Rangi on Taiaroa Head, par 6: flap sway bow sway moo whistle flap / whinny moo sway bow sway bow whinny moo
  14. Hine & Tai on Taiaroa Head, par 6: whinny flap whinny clack bow bow / bow whinny moo whinny clack whinny flap
  15. Anahera & Wiremu on Taiaroa Head, par 6: whistle moo bow flap clack bow / bow sway whistle flap clack whistle sway whistle
  16. Ingrid & Ernest on South Georgia, par 6: clack sway flap moo bow sway / whistle sway flap moo bow clack moo whinny
  17. Freya & Tom on South Georgia, par 7: bow moo clack flap bow bow clack clack / moo sway flap moo sway clack whinny
  18. Solveig & Frank on South Georgia, par 7: clack whistle bow bow clack sway / sway bow bow sway moo whinny whistle
  19. Astrid & Leif on South Georgia, par 7: sway whinny whistle sway clack flap / whistle flap whinny flap sway clack whinny whistle
  20. Tove & Nils on South Georgia, par 8: clack flap clack whistle bow whistle whinny / moo whistle whistle moo flap clack whistle bow flap
  """

test "each number still means the puzzle that results were saved for" {
  expect numbers.map(number => "{number}. {describe(numbered(number))}").join("\n") == published
}
