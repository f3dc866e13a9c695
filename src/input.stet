// Reads the command's two files: a layout in JSON, and a pick list in CSV.
import csv
import json { Json }
import ./names { ItemName }
import ./pickpath/pickpath { Layout, Length, Pick }

// `spacing` is one number for every gap, or a list with a number for each.
data LayoutFile is Json { aisle_lengths: List<Length>, spacing: json.RawJson, depot: Length }

data PickRow { item: ItemName, aisle: Int, depth: Length }
PickRow is csv.Csv

pub data BadSpacing { reason: json.Error }

pub BadSpacing is Shown {
  fn text(self) -> Text { "in \"spacing\": {@reason}" }
}

pub fn parse_layout(text: Str) -> Layout {
  file = json.decode_strict<LayoutFile>(text)
  if file.spacing.text().starts_with("[") {
    spacings = file.spacing.decode<List<Length>>() catch reason { fail BadSpacing { reason } }
    return Layout.new(file.aisle_lengths, spacings, file.depot)
  }

  spacing = file.spacing.decode<Length>() catch reason { fail BadSpacing { reason } }
  Layout.evenly_spaced(file.aisle_lengths, spacing, file.depot)
}

pub fn parse_picks(text: Str) -> List<Pick> {
  rows = csv.decode<PickRow>(text, ',', csv.RecordOptions { trim_cells: true })
  rows.map(row => Pick { aisle: row.aisle, depth: row.depth, item: row.item })
}
