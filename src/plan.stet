// What the imaging group asks for.
import ./geometry { Rectangle, Spacing }

pub table Kind | letter: Str {
  sensor       | "R"  // R is for receiver, as on any seismic crew.
  source       | "S"
}

// How the stations of one kind are laid out.
pub data Lines { line_spacing: Spacing, station_spacing: Spacing }

pub data Plan { name: Text, bounds: Rectangle, sensors: Lines, sources: Lines }

pub fn Plan.lines(self, kind: Kind) -> Lines {
  match kind {
    :sensor => @sensors
    :source => @sources
  }
}

pub fn Kind.other(self) -> Kind {
  match self {
    :sensor => :source
    :source => :sensor
  }
}
