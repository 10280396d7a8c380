fn meets(known: u32, length: u32, basis_points: BasisPoints) -> Bool {
  Coverage { known, length }.meets(Threshold { basis_points })
}

test meets {
  49, 50, 9800                     => true
  48, 49, 9800                     => false
  39, 40, 9750                     => true
  39, 40, 9751                     => false
  0, 7, 0                          => true
  0, 7, 1                          => false
  0xffff_fffe, 0xffff_ffff, 10_000 => false
  0xffff_ffff, 0xffff_ffff, 10_000 => true
}
