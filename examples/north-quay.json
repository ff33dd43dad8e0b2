{
  "ship": {
    "name": "Northern Aurora",
    "mass_t": 52000,
    "length_m": 290,
    "beam_m": 36,
    "draft_m": 8.2,
    "flat_side_m": 190,
    "side_area_m2": 11000,
    "front_area_m2": 1700,
    "side_area_centre_m": -6
  },
  "orientation": {"heading_deg": 0, "quay_side": "starboard"},
  "ropes": {
    "polyester": {"stretch_pct_to_kn": [[0, 0], [2, 110], [5, 370], [8, 720], [11, 1150]]},
    "hmpe": {"stretch_pct_to_kn": [[0, 0], [0.5, 180], [1.5, 680], [2.5, 1250]]}
  },
  "fender_types": {
    "cone": {"compression_m_to_kn": [[0, 0], [0.15, 900], [0.4, 1500], [0.7, 1350], [0.9, 1600]]}
  },
  "fenders": {
    "F1": {"x_m": -90, "type": "cone"},
    "F2": {"x_m": -55, "type": "cone"},
    "F3": {"x_m": -20, "type": "cone"},
    "F4": {"x_m": 20, "type": "cone"},
    "F5": {"x_m": 55, "type": "cone"},
    "F6": {"x_m": 90, "type": "cone"}
  },
  "bollards": {
    "B1": {"x_m": -175, "setback_m": 12, "places": 2},
    "B2": {"x_m": -132, "setback_m": 20, "places": 2},
    "B3": {"x_m": -75, "setback_m": 3, "places": 2},
    "B4": {"x_m": 65, "setback_m": 3, "places": 2},
    "B5": {"x_m": 124, "setback_m": 20, "places": 2},
    "B6": {"x_m": 170, "setback_m": 12, "places": 2},
    "storm aft": {"x_m": -140, "setback_m": 32, "places": 2},
    "storm fore": {"x_m": 132, "setback_m": 28, "places": 2}
  },
  "fairleads": {
    "stern": {"x_m": -143, "inboard_m": 6, "height_m": 7, "on_deck_m": 6},
    "aft breast": {"x_m": -135, "inboard_m": 1, "height_m": 7, "on_deck_m": 6},
    "aft spring": {"x_m": -120, "inboard_m": 0, "height_m": 7, "on_deck_m": 6},
    "fore spring": {"x_m": 110, "inboard_m": 2, "height_m": 10, "on_deck_m": 6},
    "fore breast": {"x_m": 125, "inboard_m": 6, "height_m": 10, "on_deck_m": 6},
    "bow": {"x_m": 138, "inboard_m": 12, "height_m": 10, "on_deck_m": 6}
  },
  "gangways": {
    "aft": {"x_m": -50, "closes_along_m": 0.8, "closes_across_m": 0.8, "falls_at_m": 2},
    "forward": {"x_m": 45, "closes_along_m": 0.8, "closes_across_m": 0.8, "falls_at_m": 2}
  },
  "layouts": {
    "standard": {
      "head 1": {"fairlead": "bow", "bollard": "B6", "rope": "polyester", "pretension_kn": 150},
      "head 2": {"fairlead": "bow", "bollard": "B6", "rope": "polyester", "pretension_kn": 150},
      "fore breast 1": {"fairlead": "fore breast", "bollard": "B5", "rope": "polyester", "pretension_kn": 150},
      "fore breast 2": {"fairlead": "fore breast", "bollard": "B5", "rope": "polyester", "pretension_kn": 150},
      "fore spring 1": {"fairlead": "fore spring", "bollard": "B4", "rope": "polyester", "pretension_kn": 150},
      "fore spring 2": {"fairlead": "fore spring", "bollard": "B4", "rope": "polyester", "pretension_kn": 150},
      "aft spring 1": {"fairlead": "aft spring", "bollard": "B3", "rope": "polyester", "pretension_kn": 150},
      "aft spring 2": {"fairlead": "aft spring", "bollard": "B3", "rope": "polyester", "pretension_kn": 150},
      "aft breast 1": {"fairlead": "aft breast", "bollard": "B2", "rope": "polyester", "pretension_kn": 150},
      "aft breast 2": {"fairlead": "aft breast", "bollard": "B2", "rope": "polyester", "pretension_kn": 150},
      "stern 1": {"fairlead": "stern", "bollard": "B1", "rope": "polyester", "pretension_kn": 150},
      "stern 2": {"fairlead": "stern", "bollard": "B1", "rope": "polyester", "pretension_kn": 150}
    },
    "mixed": {
      "head 1": {"fairlead": "bow", "bollard": "B6", "rope": "polyester", "pretension_kn": 150},
      "head 2": {"fairlead": "bow", "bollard": "B6", "rope": "polyester", "pretension_kn": 150},
      "fore breast 1": {"fairlead": "fore breast", "bollard": "B5", "rope": "hmpe", "pretension_kn": 150},
      "fore breast 2": {"fairlead": "fore breast", "bollard": "B5", "rope": "polyester", "pretension_kn": 150},
      "fore spring 1": {"fairlead": "fore spring", "bollard": "B4", "rope": "polyester", "pretension_kn": 150},
      "fore spring 2": {"fairlead": "fore spring", "bollard": "B4", "rope": "polyester", "pretension_kn": 150},
      "aft spring 1": {"fairlead": "aft spring", "bollard": "B3", "rope": "polyester", "pretension_kn": 150},
      "aft spring 2": {"fairlead": "aft spring", "bollard": "B3", "rope": "polyester", "pretension_kn": 150},
      "aft breast 1": {"fairlead": "aft breast", "bollard": "B2", "rope": "hmpe", "pretension_kn": 150},
      "aft breast 2": {"fairlead": "aft breast", "bollard": "B2", "rope": "polyester", "pretension_kn": 150},
      "stern 1": {"fairlead": "stern", "bollard": "B1", "rope": "polyester", "pretension_kn": 150},
      "stern 2": {"fairlead": "stern", "bollard": "B1", "rope": "polyester", "pretension_kn": 150}
    },
    "storm": {
      "head 1": {"fairlead": "bow", "bollard": "B6", "rope": "polyester", "pretension_kn": 150},
      "head 2": {"fairlead": "bow", "bollard": "B6", "rope": "polyester", "pretension_kn": 150},
      "fore breast 1": {"fairlead": "fore breast", "bollard": "B5", "rope": "polyester", "pretension_kn": 150},
      "fore breast 2": {"fairlead": "fore breast", "bollard": "B5", "rope": "polyester", "pretension_kn": 150},
      "fore spring 1": {"fairlead": "fore spring", "bollard": "B4", "rope": "polyester", "pretension_kn": 150},
      "fore spring 2": {"fairlead": "fore spring", "bollard": "B4", "rope": "polyester", "pretension_kn": 150},
      "aft spring 1": {"fairlead": "aft spring", "bollard": "B3", "rope": "polyester", "pretension_kn": 150},
      "aft spring 2": {"fairlead": "aft spring", "bollard": "B3", "rope": "polyester", "pretension_kn": 150},
      "aft breast 1": {"fairlead": "aft breast", "bollard": "B2", "rope": "polyester", "pretension_kn": 150},
      "aft breast 2": {"fairlead": "aft breast", "bollard": "B2", "rope": "polyester", "pretension_kn": 150},
      "stern 1": {"fairlead": "stern", "bollard": "B1", "rope": "polyester", "pretension_kn": 150},
      "stern 2": {"fairlead": "stern", "bollard": "B1", "rope": "polyester", "pretension_kn": 150},
      "fore storm 1": {"fairlead": "fore breast", "bollard": "storm fore", "rope": "polyester", "pretension_kn": 150},
      "fore storm 2": {"fairlead": "fore breast", "bollard": "storm fore", "rope": "polyester", "pretension_kn": 150},
      "aft storm 1": {"fairlead": "aft breast", "bollard": "storm aft", "rope": "polyester", "pretension_kn": 150},
      "aft storm 2": {"fairlead": "aft breast", "bollard": "storm aft", "rope": "polyester", "pretension_kn": 150}
    }
  }
}
