// Fills the gaps between logs with saw cuts and waste, so that every centimeter is accounted for.

import ./grade { Log }
import ./rules { add_up, are_apart, are_needed, are_sawn, show_logs }
import ./units { LengthCm }

pub type PieceKind = log | saw_cut | waste

// A part of the trunk, between two positions in centimeters from the butt.
pub data Piece { kind: PieceKind, from_cm: LengthCm, to_cm: LengthCm }

// Returns the whole trunk as pieces, in order from the butt.
pub fn pieces_around(logs: [Log], length_cm: LengthCm, kerf_cm: LengthCm) -> List<Piece> {
  proved require are_apart(logs, kerf_cm)
    and every log in logs { log.from_cm < log.to_cm <= length_cm }
  claim add_up(result, length_cm) and show_logs(result, logs) and are_sawn(result, kerf_cm)
  claim are_needed(result, length_cm, kerf_cm)

  var pieces = List<Piece>(), at_cm: LengthCm = 0
  for i, log in logs {
    invariant at_cm == if i == 0 { 0 } else { min(logs[i - 1].to_cm + kerf_cm, length_cm) }
    invariant add_up(pieces, at_cm) and show_logs(pieces, logs[..i]) and are_sawn(pieces, kerf_cm)
    invariant are_needed(pieces, length_cm, kerf_cm)
    invariant if at_cm < length_cm and pieces.last() is some(last) {
      last.kind == :saw_cut and last.to_cm - last.from_cm == kerf_cm
    }

    if at_cm < log.from_cm {
      // Where there's less wood than the saw is wide, the saw just shaves it off.
      cut_from_cm = max(log.from_cm - kerf_cm, at_cm)
      if at_cm < cut_from_cm {
        pieces.push(Piece { kind: :waste, from_cm: at_cm, to_cm: cut_from_cm })
      }

      pieces.push(Piece { kind: :saw_cut, from_cm: cut_from_cm, to_cm: log.from_cm })
    }

    pieces.push(Piece { kind: :log, from_cm: log.from_cm, to_cm: log.to_cm })
    at_cm = min(log.to_cm + kerf_cm, length_cm)
    if log.to_cm < length_cm {
      pieces.push(Piece { kind: :saw_cut, from_cm: log.to_cm, to_cm: at_cm })
    }
  }

  if at_cm < length_cm {
    pieces.push(Piece { kind: :waste, from_cm: at_cm, to_cm: length_cm })
  }

  pieces
}
