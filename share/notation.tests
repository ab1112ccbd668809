test cut_number {
  "2A12" => ("2A", "12")
  "A"    => ("A", "")
  "12"   => ("", "12")
  "A1²"  => ("A1²", "")
}
