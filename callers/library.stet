// A library for other languages that passes a refusal on. test/library.sh releases it from another
// project.
import sameluck { Record, Refusal, Step }

export fn saved(outcome: Int) -> Int fails Refusal {
  record = Record([Step { odds: [0.7, 0.3], outcome }])
  record.what_if_odds([[0.6, 0.4]], outcomes => outcomes.has(1), 100).changed_count
}
