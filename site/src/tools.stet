// The workshop's tools.
import icons
import ./rules/village { Ground }

pub table Tool | label: Str | ground: Ground? | icon: icons.Drawing {
  grass        | "Grass"    | :grass          | icons.sprout
  lane         | "Lane"     | :lane           | icons.route
  pond         | "Pond"     | :pond           | icons.droplets
  garden       | "Garden"   | :wall           | icons.brick_wall
  house        | "House"    | :house          | icons.house
  tree         | "Tree"     | :tree           | icons.tree_deciduous
}

pub table advice_for(tool: Tool) -> Str {
  :grass  => "Click or drag to paint grass."
  :lane   => "Click or drag to paint lanes, which the carriers drive along."
  :pond   => "Click or drag to paint water. The rig swings over it, but no wagon can roll in."
  :garden => "Click or drag to paint walled gardens. Only the tip and the root pass over them."
  :house  => "Click or drag to paint houses, which stop everything."
  :tree   => "Click or drag to paint trees, which stop everything."
}
