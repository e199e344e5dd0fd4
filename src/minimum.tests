// Compares the planner's hires with the slow model's. The planner gets each concert as text.
import ./drawn { Scale, concert_text, draw_concert, run_length }
import ./helpers { concert_of, plan_for }
import ./model { fewest_by_model }
import ./records { DrawnConcert, Piece }

fn fewest_by_planner(drawn: DrawnConcert, seed: u32) -> Int? {
  plan = plan_for(concert_of(concert_text(drawn, seed)), drawn) catch _ { return none }
  plan.hires.size
}

fn has_double_seat(piece: Piece) -> Bool {
  names = piece.chairs.filter_map(chair => chair.seated)
  Set.of(names).size < names.size
}

test "the planner hires as few as the model" (seed: u32, scale: Scale) {
  drawn = draw_concert(seed, scale)
  expect fewest_by_planner(drawn, seed) == fewest_by_model(drawn)
}

test "they agree on a run of concerts, which has every kind of outcome" {
  set_time_limit(120s)
  scale = each(Scale.all)
  var impossible = 0, large = 0, saved_by_walks = 0
  for at in 0..run_length(scale) {
    seed = u32(at)
    drawn = draw_concert(seed, scale)
    fewest = fewest_by_model(drawn)
    expect (seed, fewest_by_planner(drawn, seed)) == (seed, fewest)

    without_walks = DrawnConcert {
      ..drawn,
      pieces: drawn.pieces.map(piece => Piece { ..piece, walks: [] }),
    }

    if fewest is none { impossible += 1 }
    if fewest is some(count) and count >= 3 { large += 1 }

    // Without its walk, someone's second seat would be a mistake in the input.
    if drawn.pieces.any(piece => has_double_seat(piece)) { continue }
    if fewest_by_planner(without_walks, seed) != fewest { saved_by_walks += 1 }
  }

  expect impossible > 200 and large > 200 and saved_by_walks > 200
}
