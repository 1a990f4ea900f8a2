// Unwraps a value that's proved to be there. Unlike with `else panic`, a change that could leave it
// out fails its proof, and so never reaches the technician.
pub fn sure<T>(take value: T?) -> T {
  proved require value is not none

  value else never
}
