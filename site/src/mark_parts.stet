// How a mark is drawn. Each has its own shape as well as its own color, and none of them is red.
import icons { Icon }
import ../../share/marks { Mark }

pub view MarkIcon(mark: Mark) {
  match mark {
    :fine_alone => <Icon name={icons.check}/>
    :with_reminder => <Icon name={icons.bell}/>
    :needed_help => <Icon name={icons.hand}/>
  }
}
