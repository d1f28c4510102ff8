import json { Json }

pub table Soup | label: Str    | goes_with: Str {
  egusi        | "Egusi"       | "pounded yam"
  okra         | "Okra"        | "eba"
  stew         | "Stew"        | "rice"
  efo_riro     | "Efo riro"    | "semo"
  ogbono       | "Ogbono"      | "fufu"
  ewedu        | "Ewedu"       | "amala"
  banga        | "Banga"       | "starch"
  pepper       | "Pepper soup" | "boiled yam"
}

pub Soup is Json
