pub fn fake_assignment(crew: Str, name: Str) -> Assignment {
  Assignment { crew, flight: "dawn", name }
}
