stet 55 sha384:26ddffcae810c9e652173bd82c143449b901fbec22662ef3d37be99e9c436ea6b13803723d2f2c6d0cbd96cded67af8a

// All that this program may access. If its code needs more, stet check says what to add.
limits src/main.stet
  // Leftovers are found by listing the folders of OUT and the preview, which can't be named here.
  // So the lines below say which code may read. The claims in main.stet narrow that to functions,
  // and end_to_end/reading.tests checks what a run does read.
  may read anything
  may edit $2, $--preview

  // Fs.list stands for every way of listing a folder.
  only src/leftovers may use Fs.list
  only src/draft may use src/leftovers.stet

  // Only these touch files themselves, and only two of them change any.
  only src/draft, src/frame, src/leftovers, src/links, src/protect may use files
  only src/draft, src/leftovers may use files except files.read

  // The other modules only compute, and can't reach a file even by way of these.
  only src/burst, src/calibration, src/combine, src/draft, src/frame, src/group, src/leftovers, src/links, src/main, src/output, src/protect, src/stack may use ports

  // A frame is opened only from the list, and no data can name a file outside its folder.
  only src/group may use src/frame.open
  only src/protect may use src/links.stet, file_details.resolve_link
  nobody may use other opt-outs
