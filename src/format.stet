// What all the parts of a packed file share. See archive for how it's laid out.

// Every version is still read. Version 1 has range-coded blocks (see version1/block), and the
// others have blocks of runs (see block). Versions 4 and 5 are 2 and 3 with runs of irregular ages.
pub table Version | number: u8 | has_runs: Bool | has_places: Bool {
  v1              | 1          | false          | false
  v2              | 2          | true           | false
  v3              | 3          | true           | true
  v4              | 4          | true           | false
  v5              | 5          | true           | true
}

pub fn Version.numbered(number: u8) -> Version? {
  for version in Version.all {
    if version.number == number { return version }
  }

  none
}

// Returns the version that `pack` writes.
pub fn Version.current(has_places: Bool) -> Version {
  if has_places { :v5 } else { :v4 }
}

// No encoder wrote these bytes.
pub data Damaged {}
