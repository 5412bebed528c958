// How a diary is shown in replies.
import json { Json }
import time { Date, TimeOfDay }
import ./calendar { Weekday }
import ./diary { Diary, Interview, Status }

pub data InterviewView is Json {
  interviewer: Text,
  date: Date,
  starts: TimeOfDay,
  ends: TimeOfDay,
  held: Bool?,  // It's left out unless it's true.
}

pub data DiaryView is Json {
  status: Status,
  date: Date?,
  season: Text?,
  weekday: Weekday?,
  back_on: Date?,
  introduction: InterviewView?,
  collection: InterviewView?,
}

pub data HouseholdDiary is Json { id: Text, diary: DiaryView }

pub fn of_diary(diary: Diary) -> DiaryView {
  DiaryView {
    status: diary.status(),
    date: diary.counted_day()?.date,
    season: diary.day().map(day => Text(day.season.name)),
    weekday: diary.day().map(day => Weekday.of(day.date)),
    back_on: diary.back_on(),
    introduction: diary.booking()
      .map(booking => of_interview(booking.introduction, booking.is_introduced)),
    collection: diary.booking().map(booking => of_interview(booking.collection)),
  }
}

pub fn of_interview(interview: Interview, is_held: Bool = false) -> InterviewView {
  Interview { interviewer, date, starts, ends } = interview
  InterviewView { interviewer, date, starts, ends, held: if is_held { true } else { none } }
}
