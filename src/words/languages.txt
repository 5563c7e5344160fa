Afrikaans
Albanian
Amharic
Arabic
Armenian
Assamese
Azerbaijani
Basque
Belarusian
Bengali | Bangla
Bosnian
Breton
Bulgarian
Burmese
Catalan
Complex Chinese | Traditional Chinese
Croatian
Czech
Danish
Dutch
English
Esperanto
Estonian
Faroese
Filipino | Tagalog
Finnish
French
Frisian
Galician
Georgian
German
Greek
Greenlandic
Gujarati
Haitian Creole
Hausa
Hebrew
Hindi
Hungarian
Icelandic
Igbo
Indonesian
Irish
Italian
Japanese
Javanese
Kannada
Kazakh
Khmer
Kinyarwanda
Korean
Kurdish
Kyrgyz
Lao
Latin
Latvian
Lithuanian
Luxembourgish
Macedonian
Malagasy
Malay
Malayalam
Maltese
Māori | Maori
Marathi
Mongolian
Montenegrin
Nepali
Norwegian
Occitan
Odia | Oriya
Oromo
Pashto
Persian | Farsi
Polish
Portuguese
Punjabi
Quechua
Romanian
Romansh
Russian
Sami
Scottish Gaelic
Serbian
Shona
Simplified Chinese
Sindhi
Sinhala
Slovak
Slovenian | Slovene
Somali
Spanish | Castilian
Swahili
Swedish
Tajik
Tamil
Tatar
Telugu
Thai
Tibetan
Turkish
Turkmen
Ukrainian
Urdu
Uyghur
Uzbek
Vietnamese
Welsh
Wolof
Xhosa
Yiddish
Yoruba
Zulu
Chinese = Complex Chinese, Simplified Chinese
