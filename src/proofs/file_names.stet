// A name covers what's put in it exactly if it still has a step of its own once it's resolved.
part of file_names

proof fn only_named_folders_cover(name: [u8]) {
  claim covers_its_contents(name) == can_hold_files(spelling(name))

  spec example: List<u8> = ['x']
  entry_is_covered(name, example)
}

proof fn entry_is_covered(name: [u8], entry: [u8]) {
  require is_named_step(entry), not entry.has('/')
  claim covers(spelling(name), spelling(name + ['/'] + entry)) == can_hold_files(spelling(name))

  spec file = name + ['/'] + entry
  parts_join(name, '/', entry)
  last_named_step_stays(file)
  if can_hold_files(spelling(name)) {
    spec steps = resolved(name.parts('/'), name.starts_with("/"))
    prove not name.is_empty() and not steps.is_empty() by { unfold spelling(name) }
    prove file.starts_with("/") == name.starts_with("/")
    prove resolved(file.parts('/'), name.starts_with("/")) == steps + [entry]
    prove (steps + [entry]).join("/") == steps.join("/") + ['/'] + entry
    prove spelling(file) == spelling(name) + ['/'] + entry by {
      unfold spelling(name)
      unfold spelling(file)
    }
  }
}

proof fn last_named_step_stays(name: [u8]) {
  require name.parts('/').last() is some(step) and is_named_step(step)
  claim can_hold_files(spelling(name))

  spec parts = name.parts('/')
  spec step = parts[parts.size - 1]
  prove spelling(name).parts('/').has(step)
}
