import ./parse

// No description leads to a failed check, so its words are tried here.
test "a failed check names the byte and its reader" {
  chain = parse.read_chain("input 4x4\nstage blur")
  expect failed_text(chain, Lost { buffer: 0, byte: 5, reader: Step { x: 1, y: 2 } })
    == "Check FAILED: byte 5 of buffer \"input\" was written over before step (1,2) read it.\n"
  expect failed_text(chain, Lost { buffer: 1, byte: 0, reader: none })
    == "Check FAILED: byte 0 of buffer \"1 blur\" is missing from the result.\n"
}
