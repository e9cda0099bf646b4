// Where the cameras stand, and how much of a face they may miss.
import icons { Icon }
import ../rules/edits
import ../rules/setup {
  Camera, max_cameras, allowances, camera_distances, camera_offsets, lens_heights,
}
import ../rules/wording { camera_letter }
import ../saving { change }
import ../session
import ./field { Field }

pub view CamerasForm() {
  live cameras = session.shown_setup.cameras

  <p class="note">
    "Measure in cm from the center line, the stage's front edge and its floor. "
    "To the audience's left is negative."
  </p>
  for at, camera in @cameras key at { <CameraFields at={at} camera={camera}/> }
  <button
    disabled={@cameras.size == max_cameras}
    on.click={change(it => edits.add_camera(edit it))}
  >
    <Icon name={icons.plus}/>"Add a camera"
  </button>
  <Field
    label="Allow part of a face to be hidden"
    unit="%"
    number={session.shown_setup.allowance}
    limits={allowances}
    on.set={change(it => it.allowance = value)}
  />
  <p class="note">"At 0%, even a sliver counts as blocked."</p>
}

view CameraFields(at: Size, camera: Camera) {
  live letter = camera_letter(at)

  <div class="camera-row fields camera-{at}">
    <span class="lens">{@letter}</span>
    <Field
      label="Sideways"
      name="Camera {@letter} sideways"
      number={camera.offset}
      limits={camera_offsets}
      on.set={change(it => it.cameras[at].offset = value)}
    />
    <Field
      label="Distance"
      name="Camera {@letter} distance"
      number={camera.distance}
      limits={camera_distances}
      on.set={change(it => it.cameras[at].distance = value)}
    />
    <Field
      label="Height"
      name="Camera {@letter} height"
      number={camera.height}
      limits={lens_heights}
      on.set={change(it => it.cameras[at].height = value)}
    />
    <button
      class="ghost icon small"
      aria-label="Remove camera {@letter}"
      disabled={session.shown_setup.cameras.size == 1}
      on.click={change(it => edits.remove_camera(edit it, at))}
    >
      <Icon name={icons.x}/>
    </button>
  </div>
}
