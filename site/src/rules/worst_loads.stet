// The hardest that each piece was worked in a build or a test.
import ./piece { Piece }
import ./verdict { Strain, Verdict }

pub data WorstLoad { strain: Strain, stage: Size }

// There's a verdict for each stage.
pub fn worst_loads(verdicts: [Verdict]) -> Map<Piece, WorstLoad> {
  // A piece's worst load is one that it really bore at that stage.
  claim every piece, worst in result { was_borne(verdicts, piece, worst) }

  // Every piece that stood has one. No stage has a higher percentage, and no earlier one the same.
  claim every stage, verdict in verdicts {
    every strain in verdict.strains { is_covered(result, stage, strain) }
  }

  var loads = Map<Piece, WorstLoad>()
  for stage, verdict in verdicts {
    for strain in verdict.strains {
      if loads.get(strain.piece) is some(worst) and worst.strain.percent >= strain.percent {
        continue
      }

      loads[strain.piece] = WorstLoad { strain, stage }
    }
  }

  loads
}

spec fn was_borne(verdicts: [Verdict], piece: Piece, worst: WorstLoad) -> Bool {
  worst.strain.piece == piece
    and worst.stage < verdicts.size
    and verdicts[worst.stage].strains.has(worst.strain)
}

spec fn is_covered(loads: Map<Piece, WorstLoad>, stage: Size, strain: Strain) -> Bool {
  worst = loads.get(strain.piece) else return false
  strain.percent < worst.strain.percent
    or (strain.percent == worst.strain.percent and worst.stage <= stage)
}
