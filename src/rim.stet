// What a printed panel shows along its sewing line, which a panel that's sewn to it has to match.
import ./marks { Mark }
import ./outline { Place }
import ./panel { Edge, Panel }
import ./register { PatchId }
import ./sewing_line { SewingLine, rounding }

// The coat at one place on a rim.
pub data Sample {
  mark: Mark,
  // The patch that the mark's part belongs to.
  patch: PatchId,
  // How many patches that part had grown to get there.
  distance: F64,
  // How fast that rises on the way into the panel. It's positive if the patch came over a seam.
  slope: F64,
  // The size, in millimeters, that the patches there were grown at.
  patch_size: F64,
}

fn Sample.mix(self, other: Sample, share: F64) -> Sample {
  mark = @mark.mix(other.mark, share)
  Sample {
    mark,
    patch: if mark.part == @mark.part { @patch } else { other.patch },
    distance: @distance + share * (other.distance - @distance),
    slope: @slope + share * (other.slope - @slope),
    patch_size: @patch_size + share * (other.patch_size - @patch_size),
  }
}

// How far along the way to the next sample one part of a divided patch gives way to another.
fn Sample.parting(self, next: Sample) -> F64? {
  if @patch != next.patch or @mark.part == next.mark.part or @mark.lead == 0 { return none }
  F64(@mark.lead) / F64(@mark.lead + next.mark.lead)
}

// The coat along a line, which changes evenly from each of its rising `stops` to the next.
pub type Profile { pub readonly stops: List<F64>, samples: List<Sample> }

pub fn Profile.at(self, stop: F64) -> Sample {
  next = 1 + @stops[1..@stops.size - 1].partition_point(each => each <= stop)
  share = (stop - @stops[next - 1]) / (@stops[next] - @stops[next - 1])
  @samples[next - 1].mix(@samples[next], share)
}

// The stops of `lap` are millimeters from its first vertex, whose position is `start`.
pub type Rim { line: SewingLine, start: F64, lap: Profile }

// The places are the vertices on the rim of the panel's mesh, and each has a sample.
pub fn Rim.new(panel: Panel, places: [Place], samples: [Sample]) -> Rim {
  var stops: List<F64> = [0.0], along: List<Sample> = [samples[0]]
  for at, place in places {
    next = (at + 1) % places.size
    (from, length) = (stops[stops.size - 1], (places[next] - place).length())

    // A later refit may give two parts one number, as when they also meet around a tube. A stop
    // where neither leads keeps the channel between them as it was printed.
    if samples[at].parting(samples[next]) is some(share)
        and rounding < share * length < length - rounding {
      stops.push(from + share * length)
      along.push(samples[at].mix(samples[next], share))
    }

    stops.push(from + length)
    along.push(samples[next])
  }

  line = SewingLine(panel)
  start = line.position_of(panel.edges[0].start())
  Rim { line, start, lap: Profile { stops, samples: along } }
}

// The coat along an edge of any pattern that keeps this panel. The stops are fractions of the edge.
pub fn Rim.along(self, edge: Edge) -> Profile {
  span = @line.span_of(edge)
  from = sewing_line.within_lap(span.start - @start, span.perimeter)
  var stops: List<F64> = [0.0], samples: List<Sample> = [@lap.at(from)]
  for offset in [-from, span.perimeter - from] {
    for at in 1..@lap.stops.size {
      distance = @lap.stops[at] + offset
      if rounding < distance < span.length - rounding {
        stops.push(distance / span.length)
        samples.push(@lap.samples[at])
      }
    }
  }

  last = @lap.at(sewing_line.within_lap(from + span.length, span.perimeter))
  Profile { stops: stops + [1.0], samples: samples + [last] }
}
