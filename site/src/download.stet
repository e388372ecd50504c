import browser
import widgets/toasts
import ./paint/camera { Camera }
import ./paint/scene { Scene, paint_scene }
import ./paint/sheets { Sheets, new_sheet }
import ./rules/block { stage }
import ./rules/picture { Picture }

// The picture is painted afresh, so it's the same size on any screen and has no guide on it.
pub fn download_picture(picture: Picture) {
  camera = Camera { width: stage.width() + 100.0, height: stage.height() + 60.0, density: 2.0 }
  pen = new_sheet(camera)
  var sheets = Sheets(camera)
  paint_scene(pen, edit sheets, Scene { rumors: picture.rumors })
  if await pen.canvas.blob("image/png") is some(image) {
    Files.download(File([image], "by-the-ninth-balcony.png", type: "image/png"))
  } else {
    toasts.show("The picture couldn't be saved.", kind: :error)
  }
}
