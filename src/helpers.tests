import ./labels { Label, capacity }

// A label that lists just these ids.
pub fn label(id: u16, beaten: [u16]) -> Label {
  var made = Label { id, beaten: [beaten[0]; capacity] }
  for at, listed in beaten { made.beaten[at] = listed }
  made
}
