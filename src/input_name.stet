// An input is known as east/1.jsonl, or just as 1.jsonl if its source has no name.
import ./source { unnamed }

pub fn of(source: Str, file: Str) -> Text {
  if source == unnamed { file } else { "{source}/{file}" }
}

// Returns the names of the source and the file.
pub fn split(name: Str) -> (Str, Str) {
  (source, some(file)) = name.cut('/') else return (unnamed, name)
  (source, file)
}

pub fn source_of(name: Str) -> Str { split(name).0 }

// The folder in `top` that has a source's files.
pub fn folder_in(top: Path, source: Str) -> Path {
  if source == unnamed { top } else { "{top}/{source}" }
}

pub fn path_in(top: Path, name: Str) -> Path {
  (source, file) = split(name)
  "{folder_in(top, source)}/{file}"
}
