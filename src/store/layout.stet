// Where things are in an output folder. Every path is below the folder's top, and has no links.
import file_details
import ../output { OutputFile }

// Where an output file is, on its way out. Only one that was held is ever in `released`.
pub type Stage = draft | released | published

// Folders such as work/hours may be links, so this has the place that each leads to.
pub type Layout { places: Map<Text, Text> }

pub fn Layout.find(top: Path) -> Layout {
  folders: List<Text> = output.folders.flat_map(folder => ["{folder}", "work/{folder}"]) + ["work"]
  places = Map.of(folders, name => (name, file_details.resolve_inside_text(top, name, :follow)))
  Layout { places }
}

// The folders that every output folder has.
pub fn Layout.folders(self) -> List<Text> { @places.values() }

pub fn Layout.checkpoint(self) -> Text { "{@places["work"]}/checkpoint" }
pub fn Layout.released(self) -> Text { "{@places["work"]}/released" }

// `name` is one of `output.folders`.
pub fn Layout.folder(self, stage: Stage, name: Str) -> Text {
  match stage {
    :draft => @places["work/{name}"]
    :released => "{@released()}/{name}"
    :published => @places[name]
  }
}

pub fn Layout.path(self, stage: Stage, file: OutputFile) -> Text {
  "{@folder(stage, file.folder())}/{file.name()}"
}

pub fn Layout.parent(self, stage: Stage, file: OutputFile) -> Text {
  path = @path(stage, file)
  path.cut_last('/').0
}
