import ../rules/challenge { ChallengeId }
import ../rules/game { Game }

// The longest caption, "Braid 2 · steady, medium", fits in 140 by 12 pixels.
fn expect_readable(caption: Caption, extent: Extent, center: Point, radius: F64) {
  left = if caption.align == :right { caption.at.x - 140.0 } else { caption.at.x }
  (right, top, bottom) = (left + 140.0, caption.at.y - 6.0, caption.at.y + 6.0)
  expect left >= 0.0 and right <= extent.width and top >= 0.0

  // The lens's rim reaches two pixels past its radius.
  gap = (center.x.clamp(left, right) - center.x).hypot(center.y.clamp(top, bottom) - center.y)
  expect gap > radius + 2.0
}

// The heights are the least and the most that bench.css gives each layout, before and after the
// verdict.
fn stage_sizes() -> List<Extent> {
  var sizes = List<Extent>()
  for width in 280..640 by 3 { sizes.push(Extent { width: F64(width), height: 282.0 }) }
  for width in 640..1240 by 30 {
    for height in [240.0, 300.0, 400.0] { sizes.push(Extent { width: F64(width), height }) }
  }

  sizes
}

test "every caption is on the stage and clear of the lens, wherever that is, at any size" {
  set_time_limit(2m)
  game = Game(ChallengeId { number: each(1, 77), level: :seniors })
  style = Hairstyle { braids: game.braids(), revealed: [[], [], []] }
  var stage = Stage { style, lens: Lens(game.braids()), markings: game.markings, verdict: none }
  for extent in stage_sizes() {
    laid = tracks(game.braids(), extent.width)
    for braid in 0..3 {
      for crossing in 0..game.braid(braid).crossings.size {
        stage.lens.place(braid, crossing)
        (center, radius) = lens_circle(extent, stage.lens, laid[braid])
        for index in 0..3 {
          expect_readable(caption_for(extent, stage, index, laid[index]), extent, center, radius)
        }
      }
    }
  }
}
