pub fn words_in(text: Str) -> List<Text> { text.words().list().map(word => Text(word)) }
