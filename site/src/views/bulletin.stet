// Lists of news, for the answer bar and the diary.
import ../game
import ../rules/people { Person }
import ../words/news { News, news }
import ./labels { Name }

// What a stranger's parts have done. Tonight's call has news of its own, and doesn't change this.
pub view Bulletin(stranger: Person) {
  <NewsList items={news(game.week.before_call(), stranger)}/>
}

pub view NewsList(items: List<News>) {
  <ul class="news">
    for item in items {
      <li class.grave={item.is_grave}><Name person={item.person}/> " {item.text}."</li>
    }
  </ul>
}
