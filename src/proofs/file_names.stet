// A name covers what's put in it exactly if it still has a step of its own once it's resolved.
part of file_names

proof fn only_named_folders_cover(name: [u8]) {
  claim covers_its_contents(name) == can_hold_files(spelling(name))

  prove every entry: List<u8> {
    if is_named_step(entry) and not entry.has('/') {
      covers(spelling(name), spelling(name + ['/'] + entry)) == can_hold_files(spelling(name))
    }
  } by {
    entry_is_covered(name, entry)
  }

  spec example: List<u8> = ['x']
  entry_is_covered(name, example)
}

proof fn entry_is_covered(name: [u8], entry: [u8]) {
  require is_named_step(entry), not entry.has('/')
  claim covers(spelling(name), spelling(name + ['/'] + entry)) == can_hold_files(spelling(name))

  spec file = name + ['/'] + entry
  parts_join(name, '/', entry)
  last_named_step_stays(file)
  if can_hold_files(spelling(name)) {
    spec steps = resolved(name.parts('/'), name.starts_with("/"))
    prove not name.is_empty() and not steps.is_empty() by { unfold spelling(name) }
    prove file.starts_with("/") == name.starts_with("/")
    prove resolved(file.parts('/'), name.starts_with("/")) == steps + [entry]
    prove (steps + [entry]).join("/") == steps.join("/") + ['/'] + entry
    prove spelling(file) == spelling(name) + ['/'] + entry by {
      unfold spelling(name)
      unfold spelling(file)
    }
  }
}

proof fn last_named_step_stays(name: [u8]) {
  require name.parts('/').last() is some(step) and is_named_step(step)
  claim can_hold_files(spelling(name))

  spec parts = name.parts('/')
  spec step = parts[parts.size - 1]
  spec before = resolved(parts[..parts.size - 1], name.starts_with("/"))
  spec path = (before + [step]).join("/")
  prove resolved(parts, name.starts_with("/")) == before + [step]
  parts_join(before.join("/"), '/', step)
  prove path.parts('/').has(step)
  parts_join([], '/', path)
  prove spelling(name).parts('/').has(step) by { unfold spelling(name) }
}

proof fn last_byte_is_in_last_step(name: [u8]) {
  require name.last() is some(last) and last != '.' and last != '/'
  claim name.parts('/').last() is some(step) and is_named_step(step)

  parts_rejoin(name, name.parts('/'), "/")
}
