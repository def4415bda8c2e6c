// A shortest route through each village, in order. Reading on will spoil the game.
pub const shortest: List<Text> = [
  "Fe Fe Fe Fs Fs Fs Fs Rs Fe Fe Re Fs Fs",
  "Fe Fe Fn Fn Fn Re Fn Fn Rn Fe Fe Fe Fe Re Fn Fn",
  "Fe Fs Fs Fs Rw Fn Rw Fe Fe Fe Fe Fe Fe Fe Fe Re Fn Fn Fn Fn Fn Fn",
  "Fe Fe Fe Fe Fe Fe Rn Fw Rn Fn Fn Re Fe Fe Rs Fe Rs Fn Fn Fn Fn",
  "Fe Fe Fe Fe Fe Fe Fe Re Re Rw Re Fs Fn Rw Fn Fn Fn Fn Fn",
  "Fe Fe Fe Fe Fe Rn Fw Fe Rw Fw Fw Fn Fn Fn Fn Fn Rn Fe Fn Fn Fn",
  "Fe Fe Fe Fe Fe Fe Fe Fe Rn Fw Fw Fw Fn Fn Fe Fe Fe Fe Re Fn Fn Fn",
  "Fe Fe Fe Fe Fe Rs Fw Fe Rw Fw Fw Fs Fs Fs Fs Rs Fe Fe Fe Fe Fe Fe Fe Fe Fe",
  "Fe Fe Fe Fs Fs Fn Fs Rw Fe Fe Fe Fe Fe Re Rw Re Fs Fs Fe Fe Fe Fe Fe",
  "Fe Fe Fe Fs Fn Fw Fw Fw Rs Fe Rs Fs Fs Fs Fs Fn Rw Fe Fe Fe Fe Fe Fe Fe Fe Fe",
  "Fe Fe Fe Fn Fn Fe Fw Rw Fs Fs Fs Rn Fn Fn Re Fe Rn Rn Fw Rs Fe Rs Fs Fs Fe Fe Fe Fe Fe Fe",
  "Fe Fe Fe Fn Fn Fn Rs Fs Fs Fw Fw Fw Rn Fe Fw Rs Fe Rs Fe Fe Fe Fe Fn Fs Fe Fe Fe Re Fn Fn Fn Fn",
]
