// What all the parts of a packed file share. See archive for how it's laid out.

// No encoder wrote these bytes.
pub data Damaged {}
