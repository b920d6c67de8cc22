// Each species is seen in a season of its own.
import ../rules/species { Species }

pub data Season {
  sky: Text,
  horizon: Text,
  far_hills: Text,
  near_hills: Text,
  grass: Text,
  tufts: Text,
  bark: Text,
  bark_marks: Text,

  // The mass of leaves behind the branches, from its shade to its light. A bare tree has none.
  canopy: List<Text>,
  leaves: List<Text>,
}

pub fn season_of(species: Species) -> Season {
  match species {
    :apple => Season {
      sky: "#8ccbe8",
      horizon: "#f4f6dc",
      far_hills: "#c3e0c4",
      near_hills: "#a7d29b",
      grass: "#7fba62",
      tufts: "#65a352",
      bark: "#694639",
      bark_marks: "#85604c",
      canopy: ["#eeb0c2", "#f7cad5", "#fde2e6"],
      leaves: ["#ffffff", "#ee93ae", "#92c474"],
    }
    :oak => Season {
      sky: "#5fb4e6",
      horizon: "#e2f4ec",
      far_hills: "#b2d8bd",
      near_hills: "#9ccb84",
      grass: "#83b54d",
      tufts: "#679b3e",
      bark: "#54392c",
      bark_marks: "#73533f",
      canopy: ["#5fa060", "#7bb86a", "#9acb79"],
      leaves: ["#c2e08a", "#3f8650", "#58a257"],
    }
    :maple => Season {
      sky: "#8fbfcb",
      horizon: "#fdebc8",
      far_hills: "#e3cfa6",
      near_hills: "#cdbd7f",
      grass: "#a5a952",
      tufts: "#c98a35",
      bark: "#50362f",
      bark_marks: "#6f5043",
      canopy: ["#e89a3c", "#f3b64b", "#fad272"],
      leaves: ["#ffe69a", "#d9682e", "#e8862f"],
    }
    :birch => Season {
      sky: "#5f82b5",
      horizon: "#ecd9dd",
      far_hills: "#c2c9e0",
      near_hills: "#d8dfee",
      grass: "#f3f6fb",
      tufts: "#c5d2e6",
      bark: "#f6f1e7",
      bark_marks: "#4a4350",
      canopy: [],
      leaves: ["#ffffff"],
    }
  }
}
