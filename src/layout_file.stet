// Reads a layout from JSON.
import json { Json }
import ./pickpath/pickpath { Layout, Length }

// `spacing` is one number for every gap, or a list with a number for each.
data LayoutFile is Json { aisle_lengths: List<Length>, spacing: json.RawJson, depot: Length }

pub data BadSpacing { reason: json.Error }

pub BadSpacing is Shown {
  fn text(self) -> Text { "in \"spacing\": {@reason}" }
}

pub fn parse_layout(text: Str) -> Layout {
  file = json.decode_strict<LayoutFile>(text)
  if file.spacing.text().starts_with("[") {
    spacings = file.spacing.decode<List<Length>>() catch reason { fail BadSpacing { reason } }
    return Layout.new(file.aisle_lengths, spacings, file.depot)
  }

  spacing = file.spacing.decode<Length>() catch reason { fail BadSpacing { reason } }
  Layout.evenly_spaced(file.aisle_lengths, spacing, file.depot)
}
